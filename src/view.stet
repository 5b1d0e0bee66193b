// What the screen shows, and what the keys do, apart from `s` and `q`, which are in saving.stet.
import unicode
import extra/term_ui as ui
import extra/tui { Run, Style }
import ./app { App, Notice, explain }
import ./catalog { Hint }
import ./highlight
import ./message { Message, Status, refusal }
import ./numbers { Carry }
import ./suggestions { Suggestion }

const muted = Style { dim: true }
const warning = Style { color: :yellow }
const max_draft_rows = 5
const label_width = 6
const max_scroll_rows = 5
const title_margin = 4  // the columns of a panel's top border that its title can't use

const border_rows = 2  // above and below a panel
const header_rows = 1
const check_rows = 1   // below the draft
const footer_rows = 2  // a notice, and the keys

// What's never cut.
const min_details_rows = border_rows + 1  // a line of the wording
const min_editor_rows = border_rows + 1   // a line of the draft
const min_footer_rows = 1                 // the line that says if a save has failed

// She decides nothing in a smaller terminal. A narrower one has no room for a wide letter of the
// wording.
const min_rows = min_details_rows + min_editor_rows + min_footer_rows
const min_columns = 18

// With fewer, the header is hidden while she edits.
const rows_for_all = header_rows + min_details_rows + min_editor_rows + check_rows + footer_rows

data Badge { mark: Str, title: Str, color: tui.Color }

table badge_for(status: Status, is_deferred: Bool) -> Badge {
  :approved     | _     => Badge { mark: "✓", title: "approved", color: :green }
  _             | true  => Badge { mark: "»", title: "deferred", color: :blue }
  :stale        | false => Badge { mark: "~", title: "stale", color: :yellow }
  :untranslated | false => Badge { mark: "+", title: "untranslated", color: :cyan }
  :faulty       | false => Badge { mark: "!", title: "faulty", color: :red }
}

// This runs several times for each key, so it changes the state only inside a handler.
pub fn show(edit app: App) {
  ui.with_size((columns, rows) => {
    if rows < min_rows or columns < min_columns { too_small(app) } else { layout(edit app, rows) }
  })
}

// This has no keys, so her draft and her decisions stay as they are.
fn too_small(app: App) {
  ui.text("The terminal is too small.", style: warning)
  if app.save_problem is some(problem) { notice_line(:problem(problem)) }
  ui.text("It needs {min_rows} rows and {min_columns} columns.", style: muted)
  if app.draft is none {
    ui.key_help()
  } else {
    ui.text("Your draft is waiting. Ctrl-C quits without it.", style: muted)
  }
}

// The wording always has a row, whatever else has to be cut.
fn layout(edit app: App, rows: Size) {
  require rows >= min_rows

  has_header = app.draft is none or rows >= rows_for_all
  if has_header { header(app) }
  if app.row_count() == 0 {
    ui.text("The new source has no messages.")
    ui.spacer()
  } else {
    ui.row(height: :fill, () => {
      queue(edit app)
      ui.with_size((columns, _) => details(app, columns))
    })

    if app.draft is none { decision_keys(edit app) }
  }

  rows_left = rows - min_details_rows - if has_header { header_rows } else { 0 }
  ui.column(height: :at_most(rows_left), () => {
    if app.draft is not none { editor(edit app, max_rows: rows_left - footer_rows) }
    footer(app)
  })
}

fn footer(app: App) {
  if app.save_problem is some(problem) { notice_line(:problem(problem)) }
  if app.notice is some(notice) {
    notice_line(notice)
  } else {
    // `key_help` doesn't list these keys.
    arrows = if app.draft is none { "Up and Down choose a message. " } else { "" }
    ui.label("{arrows}Page Up and Page Down scroll the message.", style: muted)
  }

  ui.key_help()
}

fn decision_keys(edit app: App) {
  if ui.is_pressed(:char('k'), help: "keep") { app.keep() }
  for rank, digit in "123456789".char_list()[..app.suggestions.size] {
    if ui.is_pressed(:char(digit), help: if rank == 0 { "borrow" } else { "" }) { app.borrow(rank) }
  }

  if ui.is_pressed(:char('e'), help: "edit") { app.start_editing() }
  if ui.is_pressed(:char('d'), help: "defer") { app.defer() }
  if ui.is_pressed(:char('u'), help: "undo") { app.undo() }
}

// It takes at most `max_rows`, unless that leaves no line for the draft.
fn editor(edit app: App, max_rows: Size) {
  draft_rows = (max_rows - border_rows - check_rows).clamp(1, max_draft_rows)
  height: ui.Length = :at_most(max(max_rows, min_editor_rows))
  ui.panel("Edit (Enter approves, Ctrl-J starts a line)", height: height, padding: (1, 0), () => {
    source = app.current().source
    edit draft = app.draft else return
    is_submitted = ui.text_input("draft", edit draft, max_rows: draft_rows)
    ui.autofocus("draft")
    if refusal(source, draft) is some(reason) {
      ui.text(explain(reason), style: warning)
    } else {
      ui.label("The placeholders match.", style: muted)
    }

    if is_submitted { app.approve_draft() }
    if ui.is_pressed(:escape, help: "discard the edit") { app.cancel_editing() }

    // Tab would move the focus to the queue, where her typing would be lost.
    ui.intercept_keys(event => event is :key(:tab, _))
  })
}

fn notice_line(notice: Notice) {
  match notice {
    :done(text) | :saved(text) => ui.text(text)
    :problem(text) => ui.text(text, style: Style { color: :red, bold: true })
  }
}

fn header(app: App) {
  total = app.row_count()
  approved = total - app.review.messages_waiting()
  words = app.review.words_waiting().with_noun("word", "words")
  ui.row(gap: 2, padding: (1, 0), () => {
    ui.label("{approved} of {total} approved")
    ui.progress_bar(approved, total, style: Style { color: :green })
    ui.label("{words} waiting", style: Style { bold: true })
  })
}

fn queue(edit app: App) {
  ui.panel("Queue", width: :percent(28), () => {
    row = ui.list("queue", app.row_count(), app.selected, row => {
      message = app.message_at(row)
      badge = badge_for(message.status, message.is_deferred)
      mark = Run { text: "{badge.mark} ", style: Style { color: badge.color } }
      line_with_id([mark], message.id)
    })

    app.select(row)
  })
}

// Ids tend to differ at their ends, so one that doesn't fit loses its beginning.
fn fit_id(id: Str, columns: Int) -> Text {
  // `truncate_start` gives a control character no room, but the screen draws it as a question mark.
  shown = unicode.split_where(id, char => unicode.category(char) is :control).join("?")
  unicode.truncate_start(shown, columns)
}

// One row, where the id has the room that `start` leaves.
fn line_with_id(start: List<Run>, id: Str, style: Style = Style {}) {
  ui.with_size(height: :fixed(1), children: (columns, _) => {
    text = fit_id(id, columns - tui.row_width(start))
    ui.styled_text(start + [Run { text, style }], wraps: false)
  })
}

fn details(app: App, columns: Size) {
  message = app.current()
  status = " ({badge_for(message.status, message.is_deferred).title})"
  title = fit_id(message.id, columns - title_margin - status.size) + status

  // Each message has its own component, so that it starts at its top.
  ui.panel(title, width: :fill, padding: (1, 0), () => ui.component(message.id, () => {
    pager("details", () => {
      wordings(message, app.hints.get(message.id) else Hint {})
      ui.separator()
      if app.suggestions.is_empty() { ui.text("No earlier translation is close.", style: muted) }
      for rank, found in app.suggestions { suggestion(rank, found, message.source) }
    })
  }))
}

// Page Up and Page Down scroll it, by no more rows than it shows.
fn pager(name: Str, children: fn()) {
  ui.with_size((_, rows) => {
    ui.scroll(name, takes_focus: false, children: children)
    step = min(rows, max_scroll_rows)
    ui.intercept_keys(event => {
      match event {
        :key(:page_up, :plain) => ui.scroll_by(name, -step)
        :key(:page_down, :plain) => ui.scroll_by(name, step)
        else => return false
      }

      true
    })
  })
}

// Shows the new wording, how it differs from the one that she translated, and her translation.
fn wordings(message: Message, hint: Hint) {
  current = message.history.last()
  if current?.source is some(before) and before != message.source {
    changes = highlight.changes(before, message.source)
    field("Was", changes.before)
    field("Now", changes.after)
  } else {
    if message.status is :stale { field("Was", [Run { text: "not known", style: muted }]) }
    field("Now", [Run { text: message.source }])
  }

  if hint.wording_from is some(id) {
    field("", [Run { text: "Wording taken from {id}", style: muted }])
  }

  if hint.renamed_from is some(id) { field("", [Run { text: "Renamed from {id}", style: muted }]) }
  if hint.description is some(description) { field("Note", [Run { text: description }]) }
  ui.label("")
  translation = current else return field("Yours", [Run { text: "none yet", style: muted }])
  field("Yours", [Run { text: translation.text }])
  if refusal(message.source, translation.text) is some(reason) { remark(explain(reason)) }
}

// The words that the new wording doesn't have are highlighted, since those are what she has to
// edit.
fn suggestion(rank: Size, found: Suggestion, wording: Str) {
  (closeness, color) = match found.closeness {
    :exact => ("exact", tui.Color.green)
    :approximate(percent) => ("{percent}%", tui.Color.usual)
  }

  if rank > 0 { ui.label("") }
  heading: List<Run> = [
    Run { text: "{rank + 1}".pad_end(label_width), style: Style { color: :cyan, bold: true } },
    Run { text: closeness, style: Style { color, bold: true } },
    Run { text: " from ", style: muted },
  ]
  line_with_id(heading, found.id, muted)
  if found.closeness is not :exact { field("", highlight.changes(found.source, wording).before) }
  field("", [Run { text: found.text, style: Style { color: :cyan } }])
  if number_note(found.carry) is some(note) { remark(note) }
  if refusal(wording, found.text) is some(reason) { remark(explain(reason)) }
}

fn number_note(carry: Carry) -> Text? {
  match carry {
    :unchanged => none
    :unclear => "The numbers differ, and weren't carried over."
    :carried(_, changes) => {
      "Carried over: {changes.map(change => "{change.from} → {change.to}").join(", ")}."
    }
  }
}

fn remark(text: Str) { field("", [Run { text, style: warning }]) }

fn field(label: Str, take runs: List<Run>) {
  ui.row(() => {
    ui.label(label, style: muted, width: :fixed(label_width))
    ui.styled_text(runs, width: :fill)
  })
}
