// These tests run the real main on a simulated machine.
import server/scenarios {
  CommandResult, HostProcess, becomes_true, main_host, power_loss, read_file, remove_file,
  run_command, set_disk_fault, start_command, wait, write_file,
}
import ./samples
import ./scenes {
  arguments, expect_export, expect_refused, expect_shown, press, quit, screen, start, with_files,
  with_sample_files,
}

test "an output that isn't a saved review is left alone" with scenarios {
  with_sample_files(() => {
    result = run_command("old.json new.json fr.json fr.json")
    expect result.exit_code == 1 and result.stderr.contains("isn't a saved review")
    expect read_file("fr.json") == samples.french_json
  })
}

test "a file that's missing or damaged is named" with scenarios {
  with_sample_files(() => {
    expect run_command("old.json typo.json fr.json out.json") == CommandResult {
      exit_code: 1,
      stderr: "restale: can't read \"typo.json\": no such file or folder\n",
    }

    write_file("fr.json", `{"save": 1}`)
    damaged = run_command(arguments)
    expect damaged.exit_code == 1 and damaged.stderr.contains("fr.json")
  })
}

test "a file that gives an id twice, or a number for a text, is named with the id" with scenarios {
  name = each("old.json", "new.json", "fr.json")
  (contents, reason) = each(
    (`{"a.b":"x","a":{"b":"y"}}`, "it gives a.b twice"),
    (`{"menu":{"size":3}}`, "it has a number, a boolean or null for menu.size"),
  )
  with_sample_files(() => {
    write_file(name, contents)
    expect run_command(arguments) == CommandResult {
      exit_code: 1,
      stderr: "restale: {name} isn't a JSON object of ids and texts: {reason}\n",
    }
  })
}

test "it says so if there's no terminal" with scenarios {
  with_sample_files(() => {
    result = run_command(arguments)
    expect result.exit_code == 1 and result.stderr.contains("can't use the terminal")
  })
}

test "an unknown form, or a list without other, is a wrong command line" with scenarios {
  with_sample_files(() => {
    result = run_command("{arguments} --plurals {each("one,few", "un,other")}")
    expect result.exit_code == 2 and result.stderr.contains("--plurals")
  })
}

// Runs a scene on a release that has moved file.delete to documents.remove.
fn with_renamed_message(scene: fn()) {
  with_files(
    `{"save":"Save","file":{"delete":"Delete this file"}}`,
    `{"save":"Save","documents":{"remove":"Delete this file"}}`,
    `{"save":"Enregistrer","file":{"delete":"Supprimer ce fichier"}}`,
    scene,
  )
}

// The texts that the saved review has for this id.
fn saved_texts(id: Str) -> List<Text> {
  file = saved.decode(read_file("out.json") else panic("it wasn't saved"))
  file.messages[id].translations.map(translation => translation.text)
}

test "a translation follows a renamed message with no decision, and is written at the next save"
    with scenarios {
  with_renamed_message(() => {
    process = start("2 of 2 approved")
    expect_shown(process, ["0 words waiting"])
    expect not screen(process).contains("Renamed")
    press(process, "\x1b[B", "documents.remove (approved)")
    expect_shown(process, ["Renamed from file.delete"])
    press(process, "u", "nothing to undo")
    quit(process)
    _ = expect_export(`{"save":"Enregistrer","documents":{"remove":"Supprimer ce fichier"}}`)
    expect read_file("out.json") is none

    press(start("2 of 2 approved"), "s", "Saved")
    expect saved_texts(each("documents.remove", "file.delete")) == ["Supprimer ce fichier"]
  })
}

test "an edit of a renamed message lasts, and the old id keeps its translation" with scenarios {
  with_renamed_message(() => {
    first = start("2 of 2 approved")
    press(first, "\x1b[Be\x15Effacer ce fichier\r", "Approved documents.remove")
    quit(first)
    expect saved_texts("file.delete") == ["Supprimer ce fichier"]

    second = start("2 of 2 approved")
    press(second, "\x1b[B", "documents.remove (approved)")
    expect_shown(second, ["Yours Effacer ce fichier", "Renamed from file.delete"])
    _ = expect_export(`{"save":"Enregistrer","documents":{"remove":"Effacer ce fichier"}}`)
  })
}

const english_docs = `{"docs_one":"{{count}} file","docs_other":"{{count}} files"}`

const polish_docs =
  `{"docs_one":"{{count}} plik","docs_few":"{{count}} pliki","docs_other":"{{count}} pliku"}`

fn with_renamed_family(scene: fn()) {
  with_files(
    english_docs.replace("docs_", "files_"),
    english_docs,
    polish_docs.replace("docs_", "files_"),
    scene,
  )
}

test "each of her forms follows a renamed family" with scenarios {
  with_renamed_family(() => {
    process = start("3 of 4 approved", "--plurals one,few,many,other")
    expect_shown(process, ["docs_many (untranslated)", "1 word waiting"])
    expect_shown(process, ["Wording taken from docs_other", "Renamed from files_many"])
    _ = expect_export(polish_docs, "--plurals one,few,many,other")
  })
}

test "a form that the sources lack follows once she gives her forms, even after a save"
    with scenarios {
  with_renamed_family(() => {
    press(start("2 of 2 approved"), "s", "Saved")
    _ = expect_export(`{"docs_one":"{{count}} plik","docs_other":"{{count}} pliku"}`)
    _ = expect_export(polish_docs, "--plurals one,few,many,other")
  })
}
