import ./catalog

// The export of `source`, on one line, if each of these ids is approved as itself in capitals.
fn exported(source: Str, ids: [Str]) -> Text {
  approved: Catalog = Map.of(ids, id => (copy id, id.upper_ascii()))
  json.parse(catalog.parse(source).shape.export(approved).encode()).json()
}

test "an export has the source's order, and spells each key as it does" {
  expect exported(`{"z": "", "a.b": {"c": ""}, "a": {"0": ""}}`, ["a.0", "a.b.c", "z"])
    == `{"z":"Z","a.b":{"c":"A.B.C"},"a":{"0":"A.0"}}`
}

test "an object is left out if all that's in it is, but not if it was empty" {
  expect exported(`{"a": {"b": {"c": ""}, "d": [""]}, "e": {"f": "", "g": ""}}`, ["e.g"])
    == `{"e":{"g":"E.G"}}`
  expect exported(`{"a": {}, "b": [], "c": ""}`, []) == `{"a":{},"b":[]}`
}

test "a list is exported whole or not at all, and its empty items keep their places" {
  source = `{"a": [{}, {"b": "", "c": ""}, [], [""], ""]}`
  ids: List<Str> = ["a.1.b", "a.1.c", "a.3.0", "a.4"]
  expect exported(source, ids) == `{"a":[{},{"b":"A.1.B","c":"A.1.C"},[],["A.3.0"],"A.4"]}`
  waiting = each(0..4)
  expect exported(source, ids.filter(id => id != ids[waiting])) == `{}`
}

test "the deepest catalog that can be loaded can be exported" {
  (opening, closing, step) = each((`{"a":`, `}`, ".a"), ("[", "]", ".0"))
  source = `{"a":` + opening.repeat(99) + `"id"` + closing.repeat(99) + `}`
  id = "a" + step.repeat(99)
  expect exported(source, [id]) == source.replace("id", id.upper_ascii())
}

test "a flat catalog is written as a plain object, and reads back as it was" (texts: Catalog) {
  var members = Members()
  for id, _ in texts { members[id] = :text(id) }
  written = Shape.object(members).export(texts).encode()
  expect written == json.pretty(json.encode(texts)) + "\n"
  expect catalog.parse(written).texts == texts.filter((id, _) => not id.starts_with("@@"))
}
