import server/scenarios { write_file }
import ./scenes { expect_export, expect_shown, press, quit, start, with_files }

test "a catalog keeps its order" {
  expect parse(`{"b": "1", "a": "2"}`).texts.keys() == ["b", "a"]
  expect parse("\u{feff}\{}").texts.is_empty()
}

test "an id is the keys and the list positions, joined by dots" {
  texts =
    parse(`{"file": {"save": "1"}, "tips": ["2", {"a.b": ["3"]}], "": {"": "4"}, "no": []}`).texts
  expect texts.keys() == ["file.save", "tips.0", "tips.1.a.b.0", "."]
  expect texts.values() == ["1", "2", "3", "4"]
}

test "what isn't a JSON object is refused" {
  expect parse(each("", "[]", `"a"`, `{"a": "b"`)) fails :unreadable(_)
  expect parse(each(`{"a": "\ud83d"}`, `{"\ud83d": "a"}`)) fails :half_character
}

test "an id that's given twice is named" {
  contents = each(
    `{"a.0": "1", "a.0": "2"}`,
    `{"a.0": "1", "a": {"0": "1"}}`,
    `{"a": ["1"], "a.0": "2"}`,
    `{"a": {"0": "1"}, "a": {"0": "2"}}`,
    `{"a": {"0": {"b": "1"}, "0": {"c": "2"}}}`,
  )
  expect parse(contents) fails :repeated("a.0")
}

test "a number, a boolean or null for a text is named" {
  value = each("1", "true", "null")
  expect parse("\{\"a\": {value}}") fails :not_text("a")
  expect parse("\{\"a\": \{\"b\": [\"c\", {value}]}}") fails :not_text("a.b.1")
}

fn nested(levels: Size) -> Text { `{"a":`.repeat(levels) + `"b"` + `}`.repeat(levels) }

test "a catalog may nest 100 levels deep" {
  expect parse(nested(100)).texts.size == 1
  expect parse(nested(each(101, 100_000))) fails :too_deep(_)
}

test "a note isn't a message, whatever is inside" {
  inside = each("12", "null", `"a"`, `["a", true]`, `{"a": 1, "a": 2}`, nested(200))
  document = parse("\{\"@@a\": {inside}, \"b\": [\{\"@c\": \{\"description\": {inside}}}]}")
  expect document.texts.is_empty() and document.hints.is_empty()
}

test "a key with one @ is a note only if it holds an object" {
  expect parse(`{"@a": "1", "@b": ["2"], "c@": {"d": "3"}}`).texts.keys() == ["@a", "@b.0", "c@.d"]
  expect parse(`{"@a": 1}`) fails :not_text("@a")
}

test "a description goes with the text that's beside it, before or after" {
  document = parse(`
    {
      "@open": {"description": "1"},
      "open": "",
      "@menu.save": {"description": "not beside it"},
      "@menu": {"description": "not a text"},
      "menu": {"open": "", "@open": {"description": "2"}, "save": "", "@save": {"description": 3}}
    }
    `)
  expect document.hints.map((id, hint) => (id, hint.description)).sorted_by(pair => pair.0)
    == [("menu.open", "2"), ("open", "1")]
}

test "only a locale at the top is the file's" {
  expect parse(`{"a": {"@@locale": "fr"}}`).locale is none
}

// The rest run the whole program.

test "a nested release is matched with a flat translation by its ids" with scenarios {
  old_sources = `{"file":{"save":"Save","delete":"Delete this file"}}`
  new_sources =
    `{"file":{"save":"Save","delete":"Delete this file now"},"help":{"title":"Get help"}}`
  existing = `{"file.save":"Enregistrer","file.delete":"Supprimer ce fichier"}`
  with_files(old_sources, new_sources, existing, () => {
    _ = expect_export(`{"file":{"save":"Enregistrer"}}`)
    process = start("6 words waiting")
    expect_shown(process, ["✓ file.save", "~ file.delete", "+ help.title"])
    press(process, "k", "Approved file.delete")
    quit(process)
    _ = expect_export(`{"file":{"save":"Enregistrer","delete":"Supprimer ce fichier"}}`)
  })
}

test "a note's description is shown, and only the existing file's locale is exported"
    with scenarios {
  new_sources = `{"@@locale":"en","open":"Open",`
    + `"@open":{"description":"A verb, on a button","placeholders":{},"max":12}}`
  with_files(
    `{"@@locale":"en","open":"Open"}`,
    new_sources,
    `{"open":"Ouvrir","@@locale":"fr"}`,
    () => {
      expect_shown(start("1 of 1 approved"), ["0 words waiting", "Note  A verb, on a button"])
      expect expect_export(`{"@@locale":"fr","open":"Ouvrir"}`).stdout
        .starts_with("Exported 1 translation.")

      write_file("fr.json", `{"open":"Ouvrir","@@author":"Ann","@open":{"description":"Un verbe"}}`)
      _ = expect_export(`{"open":"Ouvrir"}`)
      for alone in [`{"@@locale":"f\"r"}`, `{"@@locale":["fr",null]}`] {
        write_file("fr.json", alone)
        _ = expect_export(alone)
      }
    },
  )
}
