// The files that an application ships: JSON objects from a message's id to its text.
import json

pub type Catalog = Map<Text, Text>

pub fn parse(contents: [u8]) -> Catalog {
  // Some editors on Windows begin a file with a byte-order mark.
  json.decode_strict<Catalog>(contents.strip_prefix("\u{feff}") else contents)
}

pub fn encode(catalog: Catalog) -> Text { json.pretty(json.encode(catalog)) + "\n" }

pub proof fn reads_back(catalog: Catalog) { claim json.decode<Catalog>(encode(catalog)) == catalog }

test "a catalog reads back as it was written" (catalog: Catalog) {
  expect parse(encode(catalog)) == catalog
}

test "a catalog keeps its order" {
  expect parse(`{"b": "1", "a": "2"}`).keys() == ["b", "a"]
  expect parse("\u{feff}\{}").is_empty()
}

test "anything but one text for each id is refused" {
  contents = each("", "[]", `{"a": 1}`, `{"a": null}`, `{"a": {"b": "c"}}`, `{"a": "1", "a": "2"}`)
  expect parse(contents) fails json.Error { .. }
}
