// What the screen shows, and what the keys do. layout.tests has paging and sizes, and
// verdicts.tests has the checks on a translation.
import unicode
import server/scenarios { read_file }
import ./catalog { Catalog }
import ./desks { Desk, clear_line, down, end, escape, home, page_down, up }
import ./review { Review }
import ./samples { french_review, review_of }
import ./saved
import ./scenes { press, start, with_sample_files }

fn underlined(frame: tui.Frame) -> List<Text> {
  frame.runs().flat_map(row => row.filter(run => run.style.underline).map(run => run.text))
}

// The message and the queue.

test "the first stale message is shown, with its changed words highlighted" {
  var desk = Desk(french_review())
  screen = desk.press("")
  expect screen.contains("1 of 5 approved") and screen.contains("14 words waiting")
  expect screen.contains("trial (stale)")
  expect screen.contains("Was   Your trial ends in 14 days.")
  expect screen.contains("Now   Your trial ends in 30 days.")
  expect screen.contains("Yours Votre essai se termine dans 14 jours.")

  // The last is in the suggestion.
  expect underlined(desk.frame_after("")) == ["14", "30", "14"]
}

test "a translation with no old source says that its wording isn't known" {
  var desk = Desk(review_of(`{}`, `{"a":"Save"}`, `{"a":"Enregistrer"}`))
  expect desk.press("").contains("a (stale)") and desk.press("").contains("Was   not known")
}

test "a wording that has only gained a zero-width space shows where" {
  var desk = Desk(review_of(`{"a": "Save"}`, `{"a": "Save\u200b"}`, `{"a": "Enregistrer"}`))
  expect underlined(desk.frame_after("")) == ["‹U+200B›"]
}

test "the screen marks any space, control or format character that's added or removed" {
  for code in 0..=0xffff {
    char = Char.of(u32(code)) else continue
    if not char.is_space() and unicode.category(char) is not :control | :format { continue }
    changes = highlight.changes("{char}Save it", "Save it{char}")
    for runs in [changes.before, changes.after] {
      var session = ui.Session.new((40, 3))
      frame = session.render((edit provider) => with ui.View = edit provider { field("", runs) })
      expect (code, underlined(frame).is_empty()) == (code, false)
    }
  }
}

test "the arrows move through the queue, which ends with what's approved" {
  var desk = Desk(french_review())
  expect desk.press(down.repeat(3)).contains("delete (untranslated)")
  expect desk.press(down.repeat(3)).contains("save (approved)")
}

test "End and Home go to the ends of the queue, and Up stops at its top" {
  var desk = Desk(review_of(`{}`, `{"a":"One","b":"Two","c":"Three"}`, `{}`))
  expect desk.press(end).contains("c (untranslated)")
  expect desk.press(home).contains("a (untranslated)")
  expect desk.press(up).contains("a (untranslated)")
}

test "a release may have no messages" {
  var desk = Desk(review_of(`{}`, `{}`, `{}`))
  expect desk.press("{down}kedu").contains("no messages")
}

// Decisions.

test "k keeps a translation, and moves on" {
  var desk = Desk(french_review())
  screen = desk.press("{down}{down}k")
  expect desk.approved("colour") == "Choisissez une couleur"
  expect screen.contains("11 words waiting") and screen.contains("delete (untranslated)")
  expect desk.press("k").contains("no translation to keep")
}

test "a translation whose placeholder was renamed can't be kept" {
  var desk = Desk(french_review())
  expect desk.press("{down}k").contains(`Not approved. Missing: {user}. Not in the source: {name}.`)
  expect desk.approved("greeting") is none
}

test "deferred messages come round again after the rest" {
  var desk = Desk(french_review())
  expect desk.press("{down}ddd").contains("trial (stale)")
  screen = desk.press("k")
  expect screen.contains("greeting (deferred)")
    and screen.contains("Only deferred messages are left")
  expect screen.contains("8 words waiting")
}

test "u goes back to the last decision and takes it back" {
  var desk = Desk(french_review())
  screen = desk.press("ku")
  expect screen.contains("trial (stale)") and screen.contains("14 words waiting")
  expect desk.press("u").contains("nothing to undo")
}

test "it says when the queue is empty" {
  var desk = Desk(review_of(`{"a": "x"}`, `{"a": "y"}`, `{"a": "z"}`))
  expect desk.press("k").contains("Nothing is waiting.")
  expect desk.press("d").contains("approved already")
}

test "a digit borrows a suggestion with its number carried over, and Enter approves it" {
  var desk = Desk(french_review())
  screen = desk.press("2")
  expect screen.contains("1     83% from trial") and screen.contains("Carried over: 14 → 30.")
  expect desk.app.draft is none
  _ = desk.press("1")
  expect desk.approved("trial") is none
  expect desk.press("\r").contains("No earlier translation is close.")
  expect desk.approved("trial") == "Votre essai se termine dans 30 jours."
  expect desk.press("{down}{down}").contains("1     exact from gone")
}

test "a suggestion says what's wrong with it, and is checked like any edit" {
  var desk =
    Desk(review_of(`{"a": "{n} has 5 of 5"}`, `{"a": "{m} has 5 of 6"}`, `{"a": "{n} a 5 sur 5"}`))
  expect desk.press("").contains("The numbers differ")
  expect desk.press("1\r").contains("Not approved.") and desk.approved("a") is none
}

// The editor.

test "an edit is approved only once its placeholders match" {
  var desk = Desk(french_review())
  expect desk.press("{down}e{clear_line}Quel kiosque, dude\r")
    .contains(`Not approved. Missing: {user}.`)
  expect desk.press("\t{down} \{user}").contains("The placeholders match.")
  expect desk.press("\r").contains("colour (stale)")
  expect desk.approved("greeting") == `Quel kiosque, dude {user}`
}

test "Esc discards an edit" {
  var desk = Desk(french_review())
  expect not desk.press("exyz{escape}").contains("xyz")
  expect desk.press("{down}e").contains("greeting (stale)")
    and desk.app.draft == `Bonjour, {name} !`
}

test "the editor changes nothing that she didn't" {
  var desk = Desk(review_of(`{"a": "x"}`, `{"a": "y"}`, `{"a": " a\tb\r\nc\u00a0\u200f\u001b\n"}`))
  _ = desk.press("e!\r")
  expect desk.approved("a") == " a\tb\r\nc\u{a0}\u{200f}\x1b\n!"
}

test "s and q are just letters in the editor" with scenarios {
  with_sample_files(() => press(start("14 words waiting"), "e quoi sinon", "jours. quoi sinon"))
}

// A terminal sends Alt-B as Esc and b, and a Mac's sends Option-Left in the same way.
test "Alt-B goes back a word in the editor, and Esc alone discards the edit" with scenarios {
  with_sample_files(() => {
    process = start("14 words waiting")
    press(process, "e un trois\x1bbdeux ", "jours. un deux trois")
    press(process, "\x1b", "Up and Down choose")
  })
}

test "no key that's pressed with Alt decides a message or closes the editor" with scenarios {
  with_sample_files(() => {
    process = start("14 words waiting")
    keys = "abcdefghijklmnopqrstuvwxyz12345 \r\x7f".char_list().map(key => "\x1b{key}").join("")
    press(process, "{keys}e", "Enter approves")
    press(process, "{keys} quokka", "quokka")
    process.type_text("\x03")
    expect process.wait_for_exit(5s) == 130 and read_file("out.json") is none
  })
}

// Any keys, and any texts.

// This doesn't use the program's own scanner. The sample has just these two placeholders.
fn has_same_placeholders(source: Str, text: Str) -> Bool {
  [`{name}`, `{user}`].all(name => source.contains(name) == text.contains(name))
}

test "no keys approve a message but the one on the screen, or with other placeholders" (
  choices: List<u8>,
  columns: u8,
  rows: u8,
) {
  keys = [
    "k",
    "e",
    "1",
    "2",
    "d",
    "u",
    "\r",
    "\t",
    "\x7f",
    `{user}`,
    clear_line,
    escape,
    down,
    up,
    page_down,
  ]
  var desk = Desk(french_review())
  desk.session.resize((columns, rows / 4))
  for choice in choices.first_items(40) {
    before = desk.app.review.approved_catalog()
    shown = desk.app.current().id
    key = keys[choice % keys.size]
    _ = desk.press(key)
    for message in desk.app.review.messages {
      text = desk.approved(message.id) else continue
      expect has_same_placeholders(message.source, text) and not text.is_blank()
      expect before.get(message.id) == text
        or key == "u"
        or (message.id == shown and key is "k" | "\r")
    }
  }
}

table Scrap | text: Str {
  word      | "file "
  digit     | "1"
  thousands | ",000"
  narrow    | "\u{202f}"
  accent    | "\u{301}"
  kanji     | "件"
  control   | "\x1b\r\n"
  opening   | `{`
  closing   | `}`
  format    | `{a:`
  choice    | `{n, plural, =1`
  printf    | "%(a)"
  percent   | "%"
  variable  | `{$`
  quote     | "'"
}

type Scraps = List<Scrap> where it.size <= 8
type Rows = List<(Scraps, Scraps, Scraps)> where it.size <= 4

// A panic would end the session, and lose what hadn't been saved.
test "any texts can be shown, kept and borrowed, and what she approves is there next time" (
  rows: Rows,
) {
  var old_sources = Catalog(), new_sources = Catalog(), existing = Catalog()
  for number, (before, added, translated) in rows {
    old_sources["{number}"] = before.map(scrap => scrap.text).join("")
    new_sources["{number}"] = (added + before).map(scrap => scrap.text).join("")
    existing["{number}"] = (translated + before).map(scrap => scrap.text).join("")
  }

  for _, source in new_sources { expect refusal(source, source) is none }
  var desk = Desk(Review.new(old_sources, new_sources, existing))
  for _ in rows {
    for key in ["k", "1", "\r", escape, down] { _ = desk.press(key) }
  }

  file = saved.decode(desk.app.review.to_saved().encode())
  expect Review.new(old_sources, new_sources, existing, file).messages == desk.app.review.messages
}
