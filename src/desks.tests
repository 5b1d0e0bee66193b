// Helpers for the tests that run the view with no terminal.
import extra/term_ui as ui
import extra/tui
import ./app { App }
import ./catalog { Catalog }
import ./review { Review }
import ./view

pub const up = "\x1b[A"
pub const down = "\x1b[B"
pub const home = "\x1b[H"
pub const end = "\x1b[F"
pub const escape = "\x1b"
pub const clear_line = "\x15"
pub const page_up = "\x1b[5~"
pub const page_down = "\x1b[6~"

pub data Desk { app: App, session: ui.Session }

pub fn Desk.new(take review: Review) -> Desk {
  Desk { app: App.new(review), session: ui.Session.new((80, 24)) }
}

pub fn Desk.frame_after(edit self, keys: Str) -> tui.Frame {
  @session.send_keys(keys)
  @session.render((edit provider) => with ui.View = edit provider { view.show(edit @app) })
}

// Types the keys, and returns the text on the screen.
pub fn Desk.press(edit self, keys: Str) -> Text { @frame_after(keys).text() }

// The approved translation of the message that has this id.
pub fn Desk.approved(self, id: Str) -> Text? {
  message = try @app.review.messages.first_where(message => message.id == id)
  if message.is_waiting() { none } else { message.history.last()?.text }
}

pub fn catalog_with(text: Str) -> Catalog { Map.of_pairs([("a", copy text)]) }
