// A Session runs the view with no terminal.
import ./review { Review }
import ./samples { french_review, review_of }

const down = "\x1b[B"
const page_down = "\x1b[6~"

type Desk { app: App, session: ui.Session }

fn Desk.new(take review: Review) -> Desk {
  Desk { app: App.new(review), session: ui.Session.new((80, 24)) }
}

fn Desk.frame_after(edit self, keys: Str) -> tui.Frame {
  @session.send_keys(keys, uses_alt: false)
  @session.render((edit provider) => with ui.View = edit provider { show(edit @app) })
}

// Types the keys, and returns the text on the screen.
fn Desk.press(edit self, keys: Str) -> Text { @frame_after(keys).text() }

fn underlined(frame: tui.Frame) -> List<Text> {
  frame.runs().flat_map(row => row.filter(run => run.style.underline).map(run => run.text))
}

test "the first stale message is shown, with its changed words highlighted" {
  var desk = Desk(french_review())
  screen = desk.press("")
  expect screen.contains("1 of 5 approved") and screen.contains("14 words waiting")
  expect screen.contains("trial (stale)")
  expect screen.contains("Was   Your trial ends in 14 days.")
  expect screen.contains("Now   Your trial ends in 30 days.")
  expect screen.contains("Yours Votre essai se termine dans 14 jours.")
  expect underlined(desk.frame_after("")) == ["14", "30"]
}

test "the arrows move through the queue, which ends with what's approved" {
  var desk = Desk(french_review())
  expect desk.press(down.repeat(3)).contains("delete (untranslated)")
  expect desk.press(down.repeat(3)).contains("save (approved)")
}

test "a message that's taller than the screen scrolls, and the next starts at its top" {
  lines = "line\\n".repeat(30)
  var desk = Desk(review_of(`{}`, "\{\"a\": \"{lines}end\", \"b\": \"top\\n{lines}\"}", `{}`))
  expect not desk.press("").contains("end")
  expect desk.press(page_down.repeat(4)).contains("end")
  expect desk.press(down).contains("top")
}

test "a release may have no messages" {
  var desk = Desk(review_of(`{}`, `{}`, `{}`))
  expect desk.press(down).contains("no messages")
}
