import server/scenarios { read_file, run_command, wait, write_file }
import ./catalog
import ./desks { down, page_down }
import ./scenes { arguments, expect_export, expect_shown, press, quit, screen, start, with_files }

test parse {
  "other"              => [:other]
  "other,many,few,one" => [:one, :few, :many, :other]
  "one,one,other"      => [:one, :other]
  "one,few"            => none
  "un,other"           => none
  "One,other"          => none
  "one,,other"         => none
  ""                   => none
}

const polish: Forms = [:one, :few, :many, :other]

// The source as it is for her language, on one line.
fn expanded(source: Str, her_forms: Forms) -> Text {
  document = expand(catalog.parse(source), her_forms)
  expect document.shape.texts().map(id => copy id) == document.texts.keys()

  // Renames are found among just these messages.
  parsed = catalog.parse(source)
  expect Map.of_pairs(contents(parsed, her_forms).map((id, found) => (copy id, copy found.wording)))
    == document.texts
  json.parse(document.shape.export(document.texts).encode()).json()
}

test "a family has her forms in order, where its first key was" {
  expect expanded(
    `{"a": "A", "n_two": "2", "b": "B", "n_other": "N", "n_many": "M", "n_one": "1"}`,
    polish,
  ) == `{"a":"A","n_one":"1","n_few":"N","n_many":"M","n_other":"N","b":"B"}`
}

test "a family has zero if her language or the source does" {
  expect expanded(`{"n_one": "1", "n_other": "N", "n_zero": "0"}`, [:other])
    == `{"n_zero":"0","n_other":"N"}`
  expect expanded(`{"n_one": "1", "n_other": "N"}`, [:zero, :other])
    == `{"n_zero":"N","n_other":"N"}`
}

test "a family may be at any depth, and its stem may be anything" {
  source = `{"a": [{"b.n_one_one": "1", "b.n_one_other": "N"}], "_one": "1", "_other": "N"}`
  expect expanded(source, [:few, :other])
    == `{"a":[{"b.n_one_few":"N","b.n_one_other":"N"}],"_few":"N","_other":"N"}`
  expect expand(catalog.parse(source), [:few, :other]).hints["a.0.b.n_one_few"].wording_from
    == "a.0.b.n_one_other"
}

test "keys that aren't a family stay as they are" {
  source = each(
    `{"kind_other":"N","kind_two":"2"}`,
    `{"n_one":"1","n_two":"2"}`,
    `{"one":"1","other":"N"}`,
    `{"n_ordinal_one":"1st","n_ordinal_two":"2nd","n_ordinal_other":"Nth"}`,
    `{"a":{"n_one":"1"},"a.n_other":"N"}`,
    `{"n_one":["1"],"n_other":"N"}`,
    `{"n_one":"1","n_other":{"a":"N"}}`,
  )
  expect expanded(source, polish) == source
  expect old_wordings(catalog.parse(source), Catalog(), polish) == catalog.parse(source).texts
}

test "a form that has no place of its own is refused, if she needs it" {
  source = each(
    `{"a":{"n_one":"1","n_other":"N","n_few":{"b":"B"}}}`,
    `{"a":{"n_few":["B"],"n_one":"1","n_other":"N"}}`,
    `{"a":{"n_one":"1","n_other":"N"},"a.n_few":"B"}`,
  )
  expect expanded(source, polish) fails Clash { id: "a.n_few" }
  expect expanded(source, [:one, :other]) == source
}

test "an old wording is the source's own text for that id, or else its other form's" {
  wordings = old_wordings(
    catalog.parse(`{"a": {"n_one": "1", "n_other": "N"}, "a.n_few": "F"}`),
    Catalog(),
    polish,
  )
  expect Form.all.map(form => wordings["a.n_{form.name}"]) == ["N", "1", "N", "F", "N", "N"]
}

test "with no forms known, a key of the new source has no old wording but its own" {
  old_sources = catalog.parse(`{"n_one": "1", "n_other": "N"}`)
  new_sources = catalog.parse(`{"n_one": "1", "n_few": "N", "n_other": "N"}`).texts
  expect old_wordings(old_sources, new_sources, none).get("n_few") is none
  expect old_wordings(old_sources, new_sources, polish).get("n_few") == "N"
}

test "a source's messages have their forms, once her forms are known" {
  source = catalog.parse(`{"a": [{"n_one": "1", "n_two": "2", "n_other": "N"}], "kind_other": "K"}`)
  expect contents(source, polish) == Map.of_pairs([
    ("a.0.n_one", Content { wording: "1", form: :one }),
    ("a.0.n_few", Content { wording: "N", form: :few }),
    ("a.0.n_many", Content { wording: "N", form: :many }),
    ("a.0.n_other", Content { wording: "N", form: :other }),
    ("kind_other", Content { wording: "K" }),
  ])
  expect contents(source, none).keys() == source.texts.keys()
  expect contents(source, none).all((id, found) => found == Content { wording: source.texts[id] })
}

test "an id that another key gives is an ordinary message, whether or not she needs that form" {
  source = catalog.parse(`{"a": {"n_one": "1", "n_other": "N"}, "a.n_few": "F"}`)
  her_forms: Forms = each(polish, [:other])
  expect contents(source, her_forms)["a.n_few"] == Content { wording: "F" }
}

test "an extra form is one that a family lacks, wherever the existing file keeps it" {
  source = catalog.parse(
    `{"a": [{"n_one": "", "n_two": "", "n_other": ""}], "kind_other": "", "n_ordinal_one": "", "n_ordinal_other": ""}`
  )
  usual = `"a.0.n_two": "", "a.0.n_some": "", "kind_few": "", "n_ordinal_few": ""`
  expect find_extra_form(source, catalog.parse("\{{usual}}").texts) is none
  id = "a.0.n_{each("zero", "few", "many")}"
  expect find_extra_form(source, catalog.parse("\{{usual}, \"{id}\": \"\"}").texts) == id
}

// The rest run the whole program. release.tests has a model of many releases.

const english_files =
  `{"files_one":"{{count}} file","files_other":"{{count}} files","kind_other":"Other"}`

const polish_files = `{"files_one":"{{count}} plik","files_few":"{{count}} pliki",`
  + `"files_other":"{{count}} pliku","kind_other":"Inne"}`

test "her plural forms are each reviewed, and are remembered for the export and the next release"
    with scenarios {
  complete = `{"files_one":"{{count}} plik","files_few":"{{count}} pliki",`
    + `"files_many":"{{count}} plików","files_other":"{{count}} pliku","kind_other":"Inne"}`
  with_files(english_files, english_files, polish_files, () => {
    process = start("4 of 5 approved", "--plurals other,many,few,one")
    expect_shown(process, ["files_many (untranslated)", `Now   {{count}} files`, "1 word waiting"])
    expect_shown(process, ["Wording taken from files_other"])
    press(process, "eplików\r", `Not approved. Missing: {{count}}.`)
    press(process, "\x15\{\{count}} plików\r", "5 of 5 approved")
    press(process, "\x1b[B", "files_one (approved)")
    expect not screen(process).contains("Wording taken")
    quit(process)
    expect expect_export(complete).stderr == ""

    write_file("fr.json", complete)
    write_file("new.json", english_files.replace("} files", "} new files"))
    expect_shown(start("6 words waiting"), [
      "~ files_few", "~ files_many", "~ files_other", "✓ files_one",
    ])
  })
}

test "a form that her language lacks isn't queued or exported, but its translation is kept"
    with scenarios {
  source = `{"n_zero":"No files","n_one":"One file","n_other":"{{count}} files"}`
  with_files(source, source, `{"n_one":"1 件"}`, () => {
    process = start("0 of 2 approved", "--plurals other")
    expect_shown(process, ["+ n_zero", "+ n_other", "3 words waiting"])
    press(process, "s", "Saved")
    quit(process)
    expect read_file("out.json") is some(file) and file.contains("1 件")
    _ = expect_export(`{}`)

    write_file("fr.json", `{}`)
    expect_shown(start("1 of 3 approved", "--plurals one,other"), ["✓ n_one"])
  })
}

test "forms that she gives again replace the saved ones, from the next save" with scenarios {
  with_files(english_files, english_files, polish_files, () => {
    first = start("2 of 2 approved", "--plurals other")
    press(first, "s", "Saved")
    quit(first)
    quit(start("4 of 4 approved", "--plurals one,few,other"))
    _ = expect_export(polish_files, "--plurals one,few,other")
    _ = expect_export(`{"files_other":"{{count}} pliku","kind_other":"Inne"}`)

    press(start("4 of 4 approved", "--plurals one,few,other"), "s", "Saved")
    _ = expect_export(polish_files)
  })
}

test "a save before she gives her forms doesn't make their translations stale" with scenarios {
  with_files(english_files, english_files, polish_files, () => {
    process = start("3 of 3 approved")
    press(process, "s", "Saved")
    quit(process)
    _ = expect_export(polish_files, "--plurals one,few,many,other")
  })
}

test "a form that an earlier version saved with no wording has to be reviewed" with scenarios {
  with_files(english_files, english_files, polish_files, () => {
    write_file(
      "out.json",
      `{"words_waiting": 0, "messages": {"files_few": `
        + `{"status": "removed", "translations": [{"text": "{{count}} pliki"}]}}}`,
    )
    press(start("files_few (stale)", "--plurals one,few,other"), "k", "4 of 4 approved")
  })
}

test "a source that leaves no place for a form that she needs is named with the id" with scenarios {
  with_files(`{}`, `{"a":{"n_one":"1","n_other":"N"},"a.n_few":"F"}`, `{}`, () => {
    result = run_command("{arguments} --plurals few,other")
    expect result.exit_code == 1 and result.stderr.contains("new.json gives a.n_few twice")
  })
}

test "an old source that leaves no place for a form that she needs isn't refused" with scenarios {
  old_sources = `{"a":{"n_one":"1","n_other":"N"},"a.n_few":"F"}`
  with_files(old_sources, `{"b":"F"}`, `{"a.n_few":"f"}`, () => {
    _ = expect_export(`{"b":"f"}`, "--plurals few,other")
  })
}

test "with no forms known, she's warned of one that would be left out" with scenarios {
  with_files(english_files, english_files, polish_files, () => {
    process = start("3 of 3 approved")
    expect_shown(process, ["files_few", "--plurals"])
    result = expect_export(
      `{"files_one":"{{count}} plik","files_other":"{{count}} pliku","kind_other":"Inne"}`
    )
    expect result.stderr.contains("files_few") and result.stderr.contains("--plurals")

    // It's her choice to leave one out.
    expect expect_export(
      `{"files_other":"{{count}} pliku","kind_other":"Inne"}`,
      "--plurals other",
    ).stderr == ""
  })
}

test "the warning stays while she pages, and goes when she moves" with scenarios {
  source = `{"f_one":"file","f_other":"files"}`
  with_files(source, source, `{"f_one":"plik","f_few":"pliki","f_other":"pliku"}`, () => {
    process = start("f_one (approved)")
    process.type_text(page_down)
    wait(1s)
    warning = ["plural form f_few", "--plurals"]
    expect_shown(process, warning)
    press(process, down, "f_other (approved)")
    expect not warning.any(text => screen(process).contains(text))
  })
}
