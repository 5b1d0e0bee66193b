// What an export holds, and which files it may replace.
import file_details
import io
import server/scenarios { CommandResult, main_host, read_file, run_command, write_file }
import ./samples
import ./saved { Saved }
import ./scenes {
  arguments, expect_export, expect_refused, expect_shown, press, quit, start, with_files,
  with_sample_files,
}

const source_save = `{"a":"Save"}`

// Runs a scene in which her German review is saved as de.json, and her French one isn't saved yet.
fn beside_german_review(scene: fn()) {
  with_files(source_save, source_save, `{"a":"Enregistrer"}`, () => {
    write_file(
      "de.json",
      samples.review_of(source_save, source_save, `{"a":"Speichern"}`).to_saved().encode(),
    )
    scene()
  })
}

fn link(at: Path, to: Path) {
  main_host().run_function(() => file_details.make_symlink(to, at))
}

// What it holds.

test "an export has only what's approved for the wording that the new source has now"
    with scenarios {
  with_sample_files(() => {
    process = start("14 words waiting")
    press(process, "1\rdk", "5 words waiting")
    quit(process)
    approved = `{"save":"Enregistrer","trial":"Votre essai se termine dans 30 jours.",`
      + `"colour":"Choisissez une couleur"}`
    expect expect_export(approved)
      == CommandResult { stdout: "Exported 3 translations. 5 words waiting in 2 messages.\n" }

    write_file("new.json", samples.new_json.replace("30 days", "31 days"))
    _ = expect_export(`{"save":"Enregistrer","colour":"Choisissez une couleur"}`)
  })
}

test "an approval that fails a newer check waits and isn't exported, but its text is kept"
    with scenarios {
  source = `{n, plural, one {# file} other {# files}}`
  text = `{n, plural, un {# fichier} autre {# fichiers}}`
  sources = "\{\"a\": \"{source}\"}"
  with_files(sources, sources, `{}`, () => {
    write_file(
      "out.json",
      """
        \{
          "words_waiting": 0,
          "messages": \{
            "a": \{"status": "approved", "translations": [\{"source": "{source}", "text": "{text}"}]}
          }
        }
        """,
    )
    expect expect_export(`{}`)
      == CommandResult { stdout: "Exported 0 translations. 2 words waiting in 1 message.\n" }

    process = start("a (faulty)")
    press(process, "s", "Saved out.json. 2 words waiting")
    expect read_file("out.json") is some(file) and file.contains(text)
    press(process, "e, merci", "{text}, merci")
  })
}

test "a key is exported as the new source spells it, dots and all" with scenarios {
  source = `{"a.b":{"c":"Yes"},"Try again.":"Try again."}`
  with_files(source, source, `{"a":{"b.c":"Oui"},"Try again.":"Réessayez."}`, () => {
    _ = expect_export(`{"a.b":{"c":"Oui"},"Try again.":"Réessayez."}`)
  })
}

test "a list is held back until all of it is approved" with scenarios {
  old_sources = `{"tips":["Drag a file","Press Enter"]}`
  new_sources = `{"tips":["Drag a file","Pick a folder","Press Enter"]}`
  with_files(
    old_sources,
    new_sources,
    `{"tips":["Glissez un fichier","Appuyez sur Entrée"]}`,
    () => {
      expect expect_export(`{}`).stdout
        == "Exported 0 translations, and held back 1 in unfinished lists. 5 words waiting in 2 messages.\n"
      process = start("5 words waiting")
      expect_shown(process, ["✓ tips.0", "~ tips.1", "+ tips.2"])
      press(process, "e\x15Choisissez un dossier\r", "1     exact from tips.1")
      press(process, "1\r", "Nothing is waiting")
      quit(process)
      expect expect_export(
        `{"tips":["Glissez un fichier","Choisissez un dossier","Appuyez sur Entrée"]}`
      ).stdout == "Exported 3 translations. 0 words waiting in 0 messages.\n"
    },
  )
}

test "an export is written whole or not at all" with scenarios {
  with_sample_files(() => scenarios.check_all_or_nothing("{arguments} --export fr.new.json"))
}

// Which files it may replace.

test "an export doesn't overwrite a file that was loaded" with scenarios {
  target = each("old.json", "new.json", "./fr.json", "out.json")
  with_sample_files(() => {
    write_file("out.json", Saved.empty().encode())
    expect_refused(target, "would overwrite")
  })
}

test "an export doesn't take the place of a review that hasn't been saved yet" with scenarios {
  with_sample_files(() => {
    expect_refused(each("out.json", "./out.json"), "would take the place of out.json")
    expect read_file("out.json") is none
  })
}

test "an export to a folder fails, and leaves it empty" with scenarios {
  with_files(source_save, source_save, `{"a":"Enregistrer"}`, () => {
    main_host().run_function(() => io.make_folders("empty"))
    expect_refused("empty", "can't export")
    main_host().run_function(() => { expect io.list_names("empty") == [] })
  })
}

test "an export doesn't replace another language's review, even through a link" with scenarios {
  beside_german_review(() => {
    link("link.json", to: "de.json")
    expect_refused(each("de.json", "link.json"), "is a saved review")
    expect read_file("de.json")?.contains("Speichern") == true
  })
}

test "an export doesn't reach a review that hasn't been saved yet through a link" with scenarios {
  beside_german_review(() => {
    if each(true, false) { link("x.json", to: "out.json") } else { link("out.json", to: "x.json") }
    expect_refused("x.json", "would take the place of out.json")
    expect read_file("out.json") is none and read_file("x.json") is none
  })
}

// What a file holds.
table Contents | is_review: Bool | text: Str {
  review       | true            | `{"words_waiting":0,"messages":{"a":{"status":"waiting","translations":[]}}}`
  edited       | true            | "\u{feff}\{\"messages\": \{},\r\n\"words_waiting\": 3}\r\n"
  newer_review | true            | `{"words_waiting":0,"messages":{"a":{"status":"new"}},"more":1}`
  merged       | true            | `{"words_waiting":0,"messages":{"a":{},"a":{}}}`
  no_texts     | false           | `{}`
  export       | false           | `{"a":"Sauver"}`
  look_alike   | false           | `{"words_waiting":"0","messages":{"a":{"status":"waiting"}}}`
  not_json     | false           | "words_waiting, messages"
  nothing      | false           | ""
}

test "an export replaces any file but a review, whichever version saved that" with scenarios {
  contents = each(Contents.all)
  with_files(source_save, source_save, `{"a":"Enregistrer"}`, () => {
    write_file("fr.new.json", contents.text)
    if contents.is_review {
      expect_refused("fr.new.json", "is a saved review")
    } else {
      _ = expect_export(`{"a":"Enregistrer"}`)
    }
  })
}

// OUT and the export's target each have two links to go through, or fewer.
test "an export is refused just if its links end at a review, or where those of OUT do"
    with scenarios {
  (out_links, target_links) = (each(0..=2), each(0..=2))
  (is_same_place, is_saved) = (each(true, false), each(true, false))
  place = if is_same_place { "files/fr" } else { "files/de" }
  review = Saved.empty().encode()
  with_files(source_save, source_save, `{"a":"Enregistrer"}`, () => {
    write_file("files/other", "")
    if is_saved { write_file(place, review) }
    link("files/out", to: "fr")
    link("out", to: "files/out")
    link("files/target", to: if is_same_place { "../files/fr" } else { "../files/de" })
    link("target", to: "./files/target")

    out = ["files/fr", "files/out", "out"][out_links]
    target = [place, "files/target", "target"][target_links]
    result = run_command("old.json new.json fr.json {out} --export {target}")
    if is_same_place or is_saved {
      expect result.exit_code == 1
      expect read_file(place) == if is_saved { review } else { none }
    } else {
      expect result.exit_code == 0 and read_file(place)?.contains("Enregistrer") == true
    }
  })
}
