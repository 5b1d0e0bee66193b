// Paging, and what the screen does at each size.
import server/scenarios { read_file }
import ./catalog { Catalog }
import ./desks { Desk, catalog_with, clear_line, down, escape, page_down, page_up }
import ./review { Review }
import ./samples { review_of }
import ./scenes { press, quit, start, with_files }

// Presses the key until the screen stops changing, and returns all that it showed on the way.
fn page_through(edit desk: Desk, key: Str) -> Text {
  var screens: List<Text> = [desk.press("")]
  loop {
    screen = desk.press(key)
    if screens.last() == screen { return screens.join("\n") }
    screens.push(screen)
  }
}

fn reworded_desk() -> Desk {
  Desk(review_of(`{"a":"Save"}`, `{"a":"Delete"}`, `{"a":"Enregistrer"}`))
}

// Paging.

test "a message that's taller than the screen scrolls, and the next starts at its top" {
  lines = "line\\n".repeat(30)
  var desk = Desk(review_of(`{}`, "\{\"a\": \"{lines}end\", \"b\": \"top\\n{lines}\"}", `{}`))
  expect not desk.press("").contains("end") and desk.press("").contains("Page Down scroll")
  expect desk.press(page_down.repeat(4)).contains("end")
  expect desk.press(down).contains("top")
}

test "Page Down and Page Up move five lines" {
  lines = List.filled_by(40, at => "Line {at + 1}")
  var desk = Desk(Review.new(Catalog(), catalog_with(lines.join("\n")), Catalog()))
  for (key, first) in [("", "1"), (page_down, "6"), (page_down, "11"), (page_up, "6")] {
    screen = desk.press(key)
    expect screen.cut_text("Line ").1?.starts_with("{first} ") == true
  }
}

test "paging skips no line in a short terminal, down or up" {
  (rows, keys) = each((7, ""), (9, ""), (12, "e"), (16, "e1\n2\n3\n4\n5"))
  lines = List.filled_by(10, at => "Line {at + 1}")
  var desk = Desk(Review.new(Catalog(), catalog_with(lines.join("\n")), Catalog()))
  desk.session.resize((80, rows))
  _ = desk.press(keys)
  for key in [page_down, page_up] {
    shown = page_through(edit desk, key)
    expect lines.filter(line => not shown.contains("{line} ")) == []
  }
}

// What else wants room on the screen. A draft that lacks the placeholder has that said below it.
table Clutter | draft: Str?                | has_problems: Bool {
  bare        | none                       | false
  problems    | none                       | true
  short_draft | `{name}`                   | false
  tall_draft  | "1\n2\n3\n4\n5\n6 \{name}" | false
  wrong_draft | "1\n2\n3\n4\n5 \{a_long_name} \{another_long_name} \{and_one_more_long_name}" | true
}

test "at any size, she can either page through all of a wording, or decide nothing" {
  (clutter, columns) = (each(Clutter.all), each(1, 12, 17, 18, 19, 20, 33, 80))

  // Each letter is wide, and is nowhere else on the screen.
  letters = "あいうえおかきくけこさしすせそ".char_list()
  wording = "あ\nい\nう\nえおかきくけ こ\nさ\nし\nす\nせ \{name}\nそ"
  for rows in 1..=18 {
    var desk = Desk(Review.new(catalog_with("Hi"), catalog_with(wording), catalog_with(`{name}`)))
    desk.app.draft = clutter.draft
    if clutter.has_problems {
      desk.app.save_problem = "Not saved: {"a long reason ".repeat(20)}"
      desk.app.notice = :problem("a long notice ".repeat(20))
    }

    desk.session.resize((columns, rows))
    if rows < 7 or columns < 18 {
      for key in ["k", "1", "e", "\r", "d", escape] {
        _ = desk.press(key)
        expect desk.app.review.revision == 0 and desk.app.draft == clutter.draft
      }

      continue
    }

    for key in [page_down, page_up] {
      shown = page_through(edit desk, key)
      expect (rows, letters.filter(letter => not shown.contains("{letter}"))) == (rows, [])
    }

    // That room isn't taken from what she's typing, or from the news that her work isn't saved.
    screen = desk.press(if clutter.draft is none { "" } else { "é" })
    expect (rows, screen.contains("é")) == (rows, clutter.draft is not none)
    expect (rows, screen.contains("Not saved")) == (rows, clutter.has_problems)
  }
}

// A terminal that's too small.

test "k approves with seven rows, but not with six" {
  var desk = reworded_desk()
  desk.session.resize((80, 6))
  expect desk.press("k").contains("too small") and desk.approved("a") is none
  desk.session.resize((80, 7))
  expect desk.press("").contains("Now   Delete")
  expect desk.press("k").contains("Approved a.") and desk.approved("a") == "Enregistrer"
}

test "k approves with eighteen columns, but not with seventeen" {
  var desk = reworded_desk()
  desk.session.resize((17, 24))
  expect desk.press("k").words().list().join(" ").contains("The terminal is too small.")
  expect desk.approved("a") is none
  desk.session.resize((18, 24))
  expect not desk.press("").contains("small")
  _ = desk.press("k")
  expect desk.approved("a") == "Enregistrer"
}

test "u takes nothing back while the terminal is too small" {
  var desk = reworded_desk()
  _ = desk.press("k")
  desk.session.resize((80, 6))
  expect desk.press("u").contains("too small") and desk.approved("a") == "Enregistrer"
}

test "a draft waits while the terminal is too small" {
  var desk = reworded_desk()
  _ = desk.press("e{clear_line}Supp")
  desk.session.resize((80, 6))
  expect desk.press("\rxyz{escape}").contains("too small") and desk.approved("a") is none
  desk.session.resize((80, 24))
  expect desk.press("rimer").contains("Supprimer")
  expect desk.press("\r").contains("Approved a.") and desk.approved("a") == "Supprimer"
}

test "she can quit a terminal that's too small, and k has written nothing" with scenarios {
  with_files(`{"a":"Save"}`, `{"a":"Delete"}`, `{"a":"Enregistrer"}`, () => {
    process = start("a (stale)")
    process.resize(80, 6)
    press(process, "", "too small")
    process.type_text("k")
    quit(process)
    expect read_file("out.json") is none
  })
}

test "with a draft waiting there, only Ctrl-C quits, and it writes nothing" with scenarios {
  with_files(`{"a":"Save"}`, `{"a":"Delete"}`, `{"a":"Enregistrer"}`, () => {
    process = start("a (stale)")
    press(process, "e", "Enter approves")
    process.resize(80, 6)
    press(process, "", "Your draft is waiting.")
    process.type_text("q")
    expect process.wait_for_exit(2s) is none
    process.type_text("\x03")
    expect process.wait_for_exit(5s) == 130 and read_file("out.json") is none
  })
}

// Long ids.

test "an id that doesn't fit loses its beginning, and the title keeps the status" {
  new_sources = `{"settings.notifications.email.digest.title":"Digest",`
    + `"settings.notifications.email.digest.body":"Sent daily"}`
  var desk = Desk(review_of(`{}`, new_sources, `{}`))
  rows = desk.press("").lines().map(row => copy row)
  expect rows[1].ends_with("╭ …tings.notifications.email.digest.title (untranslated) ╮")
  expect rows[2].starts_with("│+ …ail.digest.title │")
  expect rows[3].starts_with("│+ …mail.digest.body │")
}

test "an id that just fits is shown whole" {
  ids = ["q".repeat(17), "t".repeat(39)]
  var desk = Desk(review_of(`{}`, "\{\"{ids[0]}\": \"A\", \"{ids[1]}\": \"B\"}", `{}`))
  screen = desk.press(down)
  expect screen.contains("│+ {ids[0]} │") and screen.contains("╭ {ids[1]} (untranslated) ╮")
}

test "the queue, the title and a suggestion keep an id's end, at any width and beside a scroll bar" {
  start = each("settings.", "設定.", "a\tb\n", "e\u{301}\u{200f}").repeat(200)
  var sources = Catalog(), existing = Catalog()
  for number in 10..40 {
    sources["{start}end{number}"] = "Digest"
    existing["{start}end{number}"] = "Résumé\n{number}\n"
  }

  var desk = Desk(Review.new(sources, sources, existing))
  for columns in [80, 41, 60, 131] {
    desk.session.resize((columns, 24))
    screen = desk.press("")
    expect screen.contains("end10 (approved)") and screen.contains("│✓ …")
    expect screen.lines()[2].contains("end10")
    expect screen.lines()
      .any(row => row.cut_text("1     exact from …").1?.contains("end11") == true)
  }
}
