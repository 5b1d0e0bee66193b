// A Session runs the view with no terminal.
import unicode
import ./catalog { Catalog }
import ./review { Review }
import ./samples { french_review, review_of }
import ./saved

const down = "\x1b[B"
const escape = "\x1b"
const clear_line = "\x15"
const page_up = "\x1b[5~"
const page_down = "\x1b[6~"

type Desk { app: App, session: ui.Session }

fn Desk.new(take review: Review) -> Desk {
  Desk { app: App.new(review), session: ui.Session.new((80, 24)) }
}

fn Desk.frame_after(edit self, keys: Str) -> tui.Frame {
  @session.send_keys(keys)
  @session.render((edit provider) => with ui.View = edit provider { show(edit @app) })
}

// Types the keys, and returns the text on the screen.
fn Desk.press(edit self, keys: Str) -> Text { @frame_after(keys).text() }

// The approved translation of the message that has this id.
fn Desk.approved(self, id: Str) -> Text? {
  message = try @app.review.messages.first_where(message => message.id == id)
  if message.is_waiting() { none } else { message.history.last()?.text }
}

fn underlined(frame: tui.Frame) -> List<Text> {
  frame.runs().flat_map(row => row.filter(run => run.style.underline).map(run => run.text))
}

test "the first stale message is shown, with its changed words highlighted" {
  var desk = Desk(french_review())
  screen = desk.press("")
  expect screen.contains("1 of 5 approved") and screen.contains("14 words waiting")
  expect screen.contains("trial (stale)")
  expect screen.contains("Was   Your trial ends in 14 days.")
  expect screen.contains("Now   Your trial ends in 30 days.")
  expect screen.contains("Yours Votre essai se termine dans 14 jours.")

  // The last is in the suggestion.
  expect underlined(desk.frame_after("")) == ["14", "30", "14"]
}

test "a wording that has only gained a zero-width space shows where" {
  var desk = Desk(review_of(`{"a": "Save"}`, `{"a": "Save\u200b"}`, `{"a": "Enregistrer"}`))
  expect underlined(desk.frame_after("")) == ["‹U+200B›"]
}

test "the screen marks any space, control or format character that's added or removed" {
  for code in 0..=0xffff {
    char = Char.of(u32(code)) else continue
    if not char.is_space() and unicode.category(char) is not :control | :format { continue }
    changes = highlight.changes("{char}Save it", "Save it{char}")
    for runs in [changes.before, changes.after] {
      var session = ui.Session.new((40, 3))
      frame = session.render((edit provider) => with ui.View = edit provider { field("", runs) })
      expect (code, underlined(frame).is_empty()) == (code, false)
    }
  }
}

test "the arrows move through the queue, which ends with what's approved" {
  var desk = Desk(french_review())
  expect desk.press(down.repeat(3)).contains("delete (untranslated)")
  expect desk.press(down.repeat(3)).contains("save (approved)")
}

test "a message that's taller than the screen scrolls, and the next starts at its top" {
  lines = "line\\n".repeat(30)
  var desk = Desk(review_of(`{}`, "\{\"a\": \"{lines}end\", \"b\": \"top\\n{lines}\"}", `{}`))
  expect not desk.press("").contains("end") and desk.press("").contains("Page Down scroll")
  expect desk.press(page_down.repeat(4)).contains("end")
  expect desk.press(down).contains("top")
}

// Presses the key until the screen stops changing, and returns all that it showed on the way.
fn Desk.page_through(edit self, key: Str) -> Text {
  var screens: List<Text> = [@press("")]
  loop {
    screen = @press(key)
    if screens.last() == screen { return screens.join("\n") }
    screens.push(screen)
  }
}

test "paging skips no line in a short terminal, down or up" {
  (rows, keys) = each((7, ""), (9, ""), (12, "e"), (16, "e1\n2\n3\n4\n5"))
  lines = List.filled_by(10, at => "Line {at + 1}")
  var desk = Desk(Review.new(Catalog(), catalog_with(lines.join("\n")), Catalog()))
  desk.session.resize((80, rows))
  _ = desk.press(keys)
  for key in [page_down, page_up] {
    shown = desk.page_through(key)
    expect lines.filter(line => not shown.contains("{line} ")) == []
  }
}

fn reworded_desk() -> Desk {
  Desk(review_of(`{"a":"Save"}`, `{"a":"Delete"}`, `{"a":"Enregistrer"}`))
}

test "k approves with seven rows, but not with six" {
  var desk = reworded_desk()
  desk.session.resize((80, 6))
  expect desk.press("k").contains("too small") and desk.approved("a") is none
  desk.session.resize((80, 7))
  expect desk.press("").contains("Now   Delete")
  expect desk.press("k").contains("Approved a.") and desk.approved("a") == "Enregistrer"
}

test "u takes nothing back while the terminal is too small" {
  var desk = reworded_desk()
  _ = desk.press("k")
  desk.session.resize((80, 6))
  expect desk.press("u").contains("too small") and desk.approved("a") == "Enregistrer"
}

test "a draft waits while the terminal is too small" {
  var desk = reworded_desk()
  _ = desk.press("e{clear_line}Supp")
  desk.session.resize((80, 6))
  expect desk.press("\rxyz{escape}").contains("too small") and desk.approved("a") is none
  desk.session.resize((80, 24))
  expect desk.press("rimer").contains("Supprimer")
  expect desk.press("\r").contains("Approved a.") and desk.approved("a") == "Supprimer"
}

test "an id that doesn't fit loses its beginning, and the title keeps the status" {
  new_sources = `{"settings.notifications.email.digest.title":"Digest",`
    + `"settings.notifications.email.digest.body":"Sent daily"}`
  var desk = Desk(review_of(`{}`, new_sources, `{}`))
  rows = desk.press("").lines().map(row => copy row)
  expect rows[1].ends_with("╭ …tings.notifications.email.digest.title (untranslated) ╮")
  expect rows[2].starts_with("│+ …ail.digest.title │")
  expect rows[3].starts_with("│+ …mail.digest.body │")
}

test "an id that just fits is shown whole" {
  ids = ["q".repeat(17), "t".repeat(39)]
  var desk = Desk(review_of(`{}`, "\{\"{ids[0]}\": \"A\", \"{ids[1]}\": \"B\"}", `{}`))
  screen = desk.press(down)
  expect screen.contains("│+ {ids[0]} │") and screen.contains("╭ {ids[1]} (untranslated) ╮")
}

test "the queue, the title and a suggestion keep an id's end, at any width and beside a scroll bar" {
  start = each("settings.", "設定.", "a\tb\n", "e\u{301}\u{200f}").repeat(200)
  var sources = Catalog(), existing = Catalog()
  for number in 10..40 {
    sources["{start}end{number}"] = "Digest"
    existing["{start}end{number}"] = "Résumé\n{number}\n"
  }

  var desk = Desk(Review.new(sources, sources, existing))
  for columns in [80, 41, 60, 131] {
    desk.session.resize((columns, 24))
    screen = desk.press("")
    expect screen.contains("end10 (approved)") and screen.contains("│✓ …")
    expect screen.lines()[2].contains("end10")
    expect screen.lines()
      .any(row => row.cut_text("1     exact from …").1?.contains("end11") == true)
  }
}

test "a release may have no messages" {
  var desk = Desk(review_of(`{}`, `{}`, `{}`))
  expect desk.press("{down}kedu").contains("no messages")
}

test "k keeps a translation, and moves on" {
  var desk = Desk(french_review())
  screen = desk.press("{down}{down}k")
  expect desk.approved("colour") == "Choisissez une couleur"
  expect screen.contains("11 words waiting") and screen.contains("delete (untranslated)")
  expect desk.press("k").contains("no translation to keep")
}

test "a translation whose placeholder was renamed can't be kept" {
  var desk = Desk(french_review())
  expect desk.press("{down}k").contains(`Not approved. Missing: {user}. Not in the source: {name}.`)
  expect desk.approved("greeting") is none
}

test "an edit is approved only once its placeholders match" {
  var desk = Desk(french_review())
  expect desk.press("{down}e{clear_line}Quel kiosque, dude\r")
    .contains(`Not approved. Missing: {user}.`)
  expect desk.press("\t{down} \{user}").contains("The placeholders match.")
  expect desk.press("\r").contains("colour (stale)")
  expect desk.approved("greeting") == `Quel kiosque, dude {user}`
}

test "Esc discards an edit" {
  var desk = Desk(french_review())
  expect not desk.press("exyz{escape}").contains("xyz")
  expect desk.press("{down}e").contains("greeting (stale)")
    and desk.app.draft == `Bonjour, {name} !`
}

test "the editor changes nothing that she didn't" {
  var desk = Desk(review_of(`{"a": "x"}`, `{"a": "y"}`, `{"a": " a\tb\r\nc\u00a0\u200f\u001b\n"}`))
  _ = desk.press("e!\r")
  expect desk.approved("a") == " a\tb\r\nc\u{a0}\u{200f}\x1b\n!"
}

test "deferred messages come round again after the rest" {
  var desk = Desk(french_review())
  expect desk.press("{down}ddd").contains("trial (stale)")
  screen = desk.press("k")
  expect screen.contains("greeting (deferred)")
    and screen.contains("Only deferred messages are left")
  expect screen.contains("8 words waiting")
}

test "u goes back to the last decision and takes it back" {
  var desk = Desk(french_review())
  screen = desk.press("ku")
  expect screen.contains("trial (stale)") and screen.contains("14 words waiting")
  expect desk.press("u").contains("nothing to undo")
}

test "it says when the queue is empty" {
  var desk = Desk(review_of(`{"a": "x"}`, `{"a": "y"}`, `{"a": "z"}`))
  expect desk.press("k").contains("Nothing is waiting.")
  expect desk.press("d").contains("approved already")
}

test "a digit borrows a suggestion with its number carried over, and Enter approves it" {
  var desk = Desk(french_review())
  screen = desk.press("2")
  expect screen.contains("1     83% from trial") and screen.contains("Carried over: 14 → 30.")
  expect desk.app.draft is none
  _ = desk.press("1")
  expect desk.approved("trial") is none
  expect desk.press("\r").contains("No earlier translation is close.")
  expect desk.approved("trial") == "Votre essai se termine dans 30 jours."
  expect desk.press("{down}{down}").contains("1     exact from gone")
}

test "a suggestion says what's wrong with it, and is checked like any edit" {
  var desk =
    Desk(review_of(`{"a": "{n} has 5 of 5"}`, `{"a": "{m} has 5 of 6"}`, `{"a": "{n} a 5 sur 5"}`))
  expect desk.press("").contains("The numbers differ")
  expect desk.press("1\r").contains("Not approved.") and desk.approved("a") is none
}

fn catalog_with(text: Str) -> Catalog { Map.of_pairs([("a", copy text)]) }

fn stale_desk(source: Str) -> Desk {
  Desk(Review.new(catalog_with("Earlier"), catalog_with(source), catalog_with("Avant")))
}

// Types a translation of `source`, and presses Enter. Returns "Approved", or else why it wasn't.
fn verdict(source: Str, text: Str) -> Text {
  var desk = stale_desk(source)
  screen = desk.press("e{clear_line}{text}\r")
  if desk.approved("a") == text { return "Approved" }
  some(:problem(notice)) = desk.app.notice else panic("she wasn't told")
  expect desk.app.draft == text and screen.words().list().join(" ").contains(notice)
  notice.trim_prefix("Not approved. ")
}

test "a name after a dollar sign or a dash is a placeholder, and isn't a word" {
  expect stale_desk(each(`Hi {$name}`, `Hi {{- name}}`)).app.review.words_waiting() == 1
  expect verdict(`Hi {$name}`, "Salut") == `Missing: {$name}.`
  expect verdict(`Hi {$name}`, `Salut {name}`) == `Missing: {$name}. Not in the source: {name}.`
  expect verdict(`Hi {$name}`, `Salut { $name }`) == "Approved"
  expect verdict(`Hi {{- name}}`, "Salut") == `Missing: {{-name}}.`
  expect verdict(`Hi {{- name}}`, `Salut {{name}}`)
    == `Missing: {{-name}}. Not in the source: {{name}}.`
  expect verdict(`Hi {{- name}}`, `Salut {{-name}}`) == "Approved"
}

test "three braces aren't two, and an arm's own brace isn't one of them" {
  expect verdict(`Hi {{{name}}}`, `Salut {{name}}`)
    == `Missing: {{{name}}}. Not in the source: {{name}}.`
  expect verdict(`Hi {{{name}}}`, `Salut {{{name}}}`) == "Approved"
  expect verdict(`{g, select, other {{name}}}`, `{g, select, other {à {name}}}`) == "Approved"
}

test "a percent sign that the source always has before a name has to stay there" {
  lost = each(`Salut {name}`, `Salut % {name}`, `%{name}, salut {name}`, `Salut %%{name}`)
  expect verdict(`Hi %{name}`, lost) == `Write %{name} each time, as the source does.`
  expect verdict(`Hi %{name}`, `Salut %{name}`) == "Approved"
}

test "a percent sign that only the translation has is free, and a dollar sign may move" {
  expect verdict(`{n}% done`, `%{n} bitti`) == "Approved"
  expect verdict(`Pay ${price}`, `Payer {price} $`) == "Approved"
}

const files = `{n, plural, one {# file} other {# files}}`

test "a plural needs an other arm and ICU's labels, though not the source's" {
  expect verdict(files, `{n, plural, one {# fichier}}`) == `The plural {n} needs an “other” arm.`
  expect verdict(files, `{n, plural, un {# fichier} other {# fichiers}}`)
    == `The plural {n} has a wrong label, “un”. Start each arm with zero, one, two, few, many, `
      + "other, or = and a number."
  polish = `{n, plural, =0 {brak} one {# plik} few {# pliki} many {# plików} other {# pliku}}`
  expect verdict(files, each(polish, `{n} ファイル`)) == "Approved"
  expect verdict(`{n, plural, one {# file}}`, `{n, plural, one {# fichier}}`) == "Approved"
}

test "a choice inside another needs an other arm of its own" {
  source = `{g, select, other {{n, plural, offset:1 other {# guests}}}}`
  text = `{g, select, female {{n, plural, offset:1 one {# invitée}}} `
    + `other {{n, plural, offset:1 other {# invités}}}}`
  expect verdict(source, text) == `The plural {n} needs an “other” arm.`
  expect verdict(source, text.replace("one", "other")) == "Approved"
}

test "an apostrophe that ICU would take for a quote is refused, but only beside a choice" {
  source = `{n, plural, other {# files of {owner}}}`
  text = `{n, plural, other {# fichiers d'{owner}}}`
  expect verdict(source, text) == `A ' just before {, } or # starts a quote. Write ’ or '' instead.`
  expect verdict(source, text.replace("'", each("’", "''"))) == "Approved"
  expect verdict(`File of {owner}`, `Fichier d'{owner}`) == "Approved"
}

test "each check applies to a translation that's kept, borrowed or loaded, and its text stays" {
  (source, text) = each(
    (`Hi {$name}`, "Salut"),
    (`Hi %{name}`, `Salut {name}`),
    (files, `{n, plural, one {# fichier}}`),
    (files, `{n, plural, un {# fichier} other {# fichiers}}`),
    (files, `{n, plural, other {d'# fichiers}}`),
  )
  var desk = Desk(Review.new(catalog_with("{source}!"), catalog_with(source), catalog_with(text)))
  expect desk.press(each("k", "1\r")).contains("Not approved.") and desk.approved("a") is none

  desk = Desk(Review.new(catalog_with(source), catalog_with(source), catalog_with(text)))
  expect desk.press("e").contains("a (faulty)") and desk.app.draft == text
  expect desk.app.review.approved_catalog().is_empty()
}

// This doesn't use the program's own scanner. The sample has just these two placeholders.
fn has_same_placeholders(source: Str, text: Str) -> Bool {
  [`{name}`, `{user}`].all(name => source.contains(name) == text.contains(name))
}

test "no keys approve a message but the one on the screen, or with other placeholders" (
  choices: List<u8>,
  columns: u8,
  rows: u8,
) {
  keys = [
    "k",
    "e",
    "1",
    "2",
    "d",
    "u",
    "\r",
    "\t",
    "\x7f",
    `{user}`,
    clear_line,
    escape,
    down,
    "\x1b[A",
    page_down,
  ]
  var desk = Desk(french_review())
  desk.session.resize((columns, rows / 4))
  for choice in choices.first_items(40) {
    before = desk.app.review.approved_catalog()
    shown = desk.app.current().id
    key = keys[choice % keys.size]
    _ = desk.press(key)
    for message in desk.app.review.messages {
      text = desk.approved(message.id) else continue
      expect has_same_placeholders(message.source, text) and not text.is_blank()
      expect before.get(message.id) == text
        or key == "u"
        or (message.id == shown and key is "k" | "\r")
    }
  }
}

// What else wants room on the screen. A draft that lacks the placeholder has that said below it.
table Clutter | draft: Str?                | has_problems: Bool {
  bare        | none                       | false
  problems    | none                       | true
  short_draft | `{name}`                   | false
  tall_draft  | "1\n2\n3\n4\n5\n6 \{name}" | false
  wrong_draft | "1\n2\n3\n4\n5 \{a_long_name} \{another_long_name} \{and_one_more_long_name}" | true
}

test "at any size, she can either page through all of a wording, or decide nothing" {
  (clutter, columns) = (each(Clutter.all), each(1, 12, 17, 18, 19, 20, 33, 80))

  // Each letter is wide, and is nowhere else on the screen.
  letters = "あいうえおかきくけこさしすせそ".char_list()
  wording = "あ\nい\nう\nえおかきくけ こ\nさ\nし\nす\nせ \{name}\nそ"
  for rows in 1..=18 {
    var desk = Desk(Review.new(catalog_with("Hi"), catalog_with(wording), catalog_with(`{name}`)))
    desk.app.draft = clutter.draft
    if clutter.has_problems {
      desk.app.save_problem = "Not saved: {"a long reason ".repeat(20)}"
      desk.app.notice = :problem("a long notice ".repeat(20))
    }

    desk.session.resize((columns, rows))
    if rows < 7 or columns < 18 {
      for key in ["k", "1", "e", "\r", "d", escape] {
        _ = desk.press(key)
        expect desk.app.review.revision == 0 and desk.app.draft == clutter.draft
      }

      continue
    }

    for key in [page_down, page_up] {
      shown = desk.page_through(key)
      expect (rows, letters.filter(letter => not shown.contains("{letter}"))) == (rows, [])
    }

    // That room isn't taken from what she's typing, or from the news that her work isn't saved.
    screen = desk.press(if clutter.draft is none { "" } else { "é" })
    expect (rows, screen.contains("é")) == (rows, clutter.draft is not none)
    expect (rows, screen.contains("Not saved")) == (rows, clutter.has_problems)
  }
}

table Scrap | text: Str {
  word      | "file "
  digit     | "1"
  thousands | ",000"
  narrow    | "\u{202f}"
  accent    | "\u{301}"
  kanji     | "件"
  control   | "\x1b\r\n"
  opening   | `{`
  closing   | `}`
  format    | `{a:`
  choice    | `{n, plural, =1`
  printf    | "%(a)"
  percent   | "%"
  variable  | `{$`
  quote     | "'"
}

type Scraps = List<Scrap> where it.size <= 8
type Rows = List<(Scraps, Scraps, Scraps)> where it.size <= 4

// A panic would end the session, and lose what hadn't been saved.
test "any texts can be shown, kept and borrowed, and what she approves is there next time" (
  rows: Rows,
) {
  var old_sources = Catalog(), new_sources = Catalog(), existing = Catalog()
  for number, (before, added, translated) in rows {
    old_sources["{number}"] = before.map(scrap => scrap.text).join("")
    new_sources["{number}"] = (added + before).map(scrap => scrap.text).join("")
    existing["{number}"] = (translated + before).map(scrap => scrap.text).join("")
  }

  for _, source in new_sources { expect refusal(source, source) is none }
  var desk = Desk(Review.new(old_sources, new_sources, existing))
  for _ in rows {
    for key in ["k", "1", "\r", escape, down] { _ = desk.press(key) }
  }

  file = saved.decode(desk.app.review.to_saved().encode())
  expect Review.new(old_sources, new_sources, existing, file).messages == desk.app.review.messages
}
