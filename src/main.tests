// These tests run the real main on a simulated machine.
import server/scenarios {
  CommandResult, HostProcess, becomes_true, main_host, power_loss, read_file, remove_file,
  run_command, set_disk_fault, start_command, wait, write_file,
}
import ./samples
import ./scenes {
  arguments, expect_export, expect_refused, expect_shown, press, quit, screen, start, with_files,
  with_sample_files,
}

test "an output that isn't a saved review is left alone" with scenarios {
  with_sample_files(() => {
    result = run_command("old.json new.json fr.json fr.json")
    expect result.exit_code == 1 and result.stderr.contains("isn't a saved review")
    expect read_file("fr.json") == samples.french_json
  })
}

test "a file that's missing or damaged is named" with scenarios {
  with_sample_files(() => {
    expect run_command("old.json typo.json fr.json out.json") == CommandResult {
      exit_code: 1,
      stderr: "restale: can't read \"typo.json\": no such file or folder\n",
    }

    write_file("fr.json", `{"save": 1}`)
    damaged = run_command(arguments)
    expect damaged.exit_code == 1 and damaged.stderr.contains("fr.json")
  })
}

test "a file that gives an id twice, or a number for a text, is named with the id" with scenarios {
  name = each("old.json", "new.json", "fr.json")
  (contents, reason) = each(
    (`{"a.b":"x","a":{"b":"y"}}`, "it gives a.b twice"),
    (`{"menu":{"size":3}}`, "it has a number, a boolean or null for menu.size"),
  )
  with_sample_files(() => {
    write_file(name, contents)
    expect run_command(arguments) == CommandResult {
      exit_code: 1,
      stderr: "restale: {name} isn't a JSON object of ids and texts: {reason}\n",
    }
  })
}

test "it says so if there's no terminal" with scenarios {
  with_sample_files(() => {
    result = run_command(arguments)
    expect result.exit_code == 1 and result.stderr.contains("can't use the terminal")
  })
}

test "a nested release is matched with a flat translation by its ids" with scenarios {
  old_sources = `{"file":{"save":"Save","delete":"Delete this file"}}`
  new_sources =
    `{"file":{"save":"Save","delete":"Delete this file now"},"help":{"title":"Get help"}}`
  existing = `{"file.save":"Enregistrer","file.delete":"Supprimer ce fichier"}`
  with_files(old_sources, new_sources, existing, () => {
    _ = expect_export(`{"file":{"save":"Enregistrer"}}`)
    process = start("6 words waiting")
    expect_shown(process, ["✓ file.save", "~ file.delete", "+ help.title"])
    press(process, "k", "Approved file.delete")
    quit(process)
    _ = expect_export(`{"file":{"save":"Enregistrer","delete":"Supprimer ce fichier"}}`)
  })
}

test "a note's description is shown, and only the existing file's locale is exported"
    with scenarios {
  new_sources = `{"@@locale":"en","open":"Open",`
    + `"@open":{"description":"A verb, on a button","placeholders":{},"max":12}}`
  with_files(
    `{"@@locale":"en","open":"Open"}`,
    new_sources,
    `{"open":"Ouvrir","@@locale":"fr"}`,
    () => {
      expect_shown(start("1 of 1 approved"), ["0 words waiting", "Note  A verb, on a button"])
      expect expect_export(`{"@@locale":"fr","open":"Ouvrir"}`).stdout
        .starts_with("Exported 1 translation.")

      write_file("fr.json", `{"open":"Ouvrir","@@author":"Ann","@open":{"description":"Un verbe"}}`)
      _ = expect_export(`{"open":"Ouvrir"}`)
      for alone in [`{"@@locale":"f\"r"}`, `{"@@locale":["fr",null]}`] {
        write_file("fr.json", alone)
        _ = expect_export(alone)
      }
    },
  )
}

const english_files =
  `{"files_one":"{{count}} file","files_other":"{{count}} files","kind_other":"Other"}`

const polish_files = `{"files_one":"{{count}} plik","files_few":"{{count}} pliki",`
  + `"files_other":"{{count}} pliku","kind_other":"Inne"}`

test "her plural forms are each reviewed, and are remembered for the export and the next release"
    with scenarios {
  complete = `{"files_one":"{{count}} plik","files_few":"{{count}} pliki",`
    + `"files_many":"{{count}} plików","files_other":"{{count}} pliku","kind_other":"Inne"}`
  with_files(english_files, english_files, polish_files, () => {
    process = start("4 of 5 approved", "--plurals other,many,few,one")
    expect_shown(process, ["files_many (untranslated)", `Now   {{count}} files`, "1 word waiting"])
    expect_shown(process, ["Wording taken from files_other"])
    press(process, "eplików\r", `Not approved. Missing: {{count}}.`)
    press(process, "\x15\{\{count}} plików\r", "5 of 5 approved")
    press(process, "\x1b[B", "files_one (approved)")
    expect not screen(process).contains("Wording taken")
    quit(process)
    expect expect_export(complete).stderr == ""

    write_file("fr.json", complete)
    write_file("new.json", english_files.replace("} files", "} new files"))
    expect_shown(start("6 words waiting"), [
      "~ files_few", "~ files_many", "~ files_other", "✓ files_one",
    ])
  })
}

test "a form that her language lacks isn't queued or exported, but its translation is kept"
    with scenarios {
  source = `{"n_zero":"No files","n_one":"One file","n_other":"{{count}} files"}`
  with_files(source, source, `{"n_one":"1 件"}`, () => {
    process = start("0 of 2 approved", "--plurals other")
    expect_shown(process, ["+ n_zero", "+ n_other", "3 words waiting"])
    press(process, "s", "Saved")
    quit(process)
    expect read_file("out.json") is some(file) and file.contains("1 件")
    _ = expect_export(`{}`)

    write_file("fr.json", `{}`)
    expect_shown(start("1 of 3 approved", "--plurals one,other"), ["✓ n_one"])
  })
}

test "forms that she gives again replace the saved ones, from the next save" with scenarios {
  with_files(english_files, english_files, polish_files, () => {
    first = start("2 of 2 approved", "--plurals other")
    press(first, "s", "Saved")
    quit(first)
    quit(start("4 of 4 approved", "--plurals one,few,other"))
    _ = expect_export(polish_files, "--plurals one,few,other")
    _ = expect_export(`{"files_other":"{{count}} pliku","kind_other":"Inne"}`)

    press(start("4 of 4 approved", "--plurals one,few,other"), "s", "Saved")
    _ = expect_export(polish_files)
  })
}

test "a save before she gives her forms doesn't make their translations stale" with scenarios {
  with_files(english_files, english_files, polish_files, () => {
    process = start("3 of 3 approved")
    press(process, "s", "Saved")
    quit(process)
    _ = expect_export(polish_files, "--plurals one,few,many,other")
  })
}

test "a form that an earlier version saved with no wording has to be reviewed" with scenarios {
  with_files(english_files, english_files, polish_files, () => {
    write_file(
      "out.json",
      `{"words_waiting": 0, "messages": {"files_few": `
        + `{"status": "removed", "translations": [{"text": "{{count}} pliki"}]}}}`,
    )
    press(start("files_few (stale)", "--plurals one,few,other"), "k", "4 of 4 approved")
  })
}

test "an unknown form, or a list without other, is a wrong command line" with scenarios {
  with_sample_files(() => {
    result = run_command("{arguments} --plurals {each("one,few", "un,other")}")
    expect result.exit_code == 2 and result.stderr.contains("--plurals")
  })
}

test "a source that leaves no place for a form that she needs is named with the id" with scenarios {
  with_files(`{}`, `{"a":{"n_one":"1","n_other":"N"},"a.n_few":"F"}`, `{}`, () => {
    result = run_command("{arguments} --plurals few,other")
    expect result.exit_code == 1 and result.stderr.contains("new.json gives a.n_few twice")
  })
}

test "with no forms known, she's warned of one that would be left out" with scenarios {
  with_files(english_files, english_files, polish_files, () => {
    process = start("3 of 3 approved")
    expect_shown(process, ["files_few", "--plurals"])
    result = expect_export(
      `{"files_one":"{{count}} plik","files_other":"{{count}} pliku","kind_other":"Inne"}`
    )
    expect result.stderr.contains("files_few") and result.stderr.contains("--plurals")

    // It's her choice to leave one out.
    expect expect_export(
      `{"files_other":"{{count}} pliku","kind_other":"Inne"}`,
      "--plurals other",
    ).stderr == ""
  })
}

// Runs a scene on a release that has moved file.delete to documents.remove.
fn with_renamed_message(scene: fn()) {
  with_files(
    `{"save":"Save","file":{"delete":"Delete this file"}}`,
    `{"save":"Save","documents":{"remove":"Delete this file"}}`,
    `{"save":"Enregistrer","file":{"delete":"Supprimer ce fichier"}}`,
    scene,
  )
}

// The texts that the saved review has for this id.
fn saved_texts(id: Str) -> List<Text> {
  file = saved.decode(read_file("out.json") else panic("it wasn't saved"))
  file.messages[id].translations.map(translation => translation.text)
}

test "a translation follows a renamed message with no decision, and is written at the next save"
    with scenarios {
  with_renamed_message(() => {
    process = start("2 of 2 approved")
    expect_shown(process, ["0 words waiting"])
    expect not screen(process).contains("Renamed")
    press(process, "\x1b[B", "documents.remove (approved)")
    expect_shown(process, ["Renamed from file.delete"])
    press(process, "u", "nothing to undo")
    quit(process)
    _ = expect_export(`{"save":"Enregistrer","documents":{"remove":"Supprimer ce fichier"}}`)
    expect read_file("out.json") is none

    press(start("2 of 2 approved"), "s", "Saved")
    expect saved_texts(each("documents.remove", "file.delete")) == ["Supprimer ce fichier"]
  })
}

test "an edit of a renamed message lasts, and the old id keeps its translation" with scenarios {
  with_renamed_message(() => {
    first = start("2 of 2 approved")
    press(first, "\x1b[Be\x15Effacer ce fichier\r", "Approved documents.remove")
    quit(first)
    expect saved_texts("file.delete") == ["Supprimer ce fichier"]

    second = start("2 of 2 approved")
    press(second, "\x1b[B", "documents.remove (approved)")
    expect_shown(second, ["Yours Effacer ce fichier", "Renamed from file.delete"])
    _ = expect_export(`{"save":"Enregistrer","documents":{"remove":"Effacer ce fichier"}}`)
  })
}

const english_docs = `{"docs_one":"{{count}} file","docs_other":"{{count}} files"}`

const polish_docs =
  `{"docs_one":"{{count}} plik","docs_few":"{{count}} pliki","docs_other":"{{count}} pliku"}`

fn with_renamed_family(scene: fn()) {
  with_files(
    english_docs.replace("docs_", "files_"),
    english_docs,
    polish_docs.replace("docs_", "files_"),
    scene,
  )
}

test "each of her forms follows a renamed family" with scenarios {
  with_renamed_family(() => {
    process = start("3 of 4 approved", "--plurals one,few,many,other")
    expect_shown(process, ["docs_many (untranslated)", "1 word waiting"])
    expect_shown(process, ["Wording taken from docs_other", "Renamed from files_many"])
    _ = expect_export(polish_docs, "--plurals one,few,many,other")
  })
}

test "a form that the sources lack follows once she gives her forms, even after a save"
    with scenarios {
  with_renamed_family(() => {
    press(start("2 of 2 approved"), "s", "Saved")
    _ = expect_export(`{"docs_one":"{{count}} plik","docs_other":"{{count}} pliku"}`)
    _ = expect_export(polish_docs, "--plurals one,few,many,other")
  })
}

test "an old source that leaves no place for a form that she needs isn't refused" with scenarios {
  old_sources = `{"a":{"n_one":"1","n_other":"N"},"a.n_few":"F"}`
  with_files(old_sources, `{"b":"F"}`, `{"a.n_few":"f"}`, () => {
    _ = expect_export(`{"b":"f"}`, "--plurals few,other")
  })
}
