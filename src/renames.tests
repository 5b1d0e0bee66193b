import ./samples { texts_of }

fn ordinary(texts: Map<Text, Text>) -> Contents {
  var contents = Contents()
  for id, wording in texts { contents[id] = Content { wording } }
  contents
}

// Each rename, as in "a → b".
fn renamed(old_sources: Str, new_sources: Str) -> List<Text> {
  (before, after) = (texts_of(old_sources), texts_of(new_sources))
  find(ordinary(before), ordinary(after)).map((new_id, old_id) => "{old_id} → {new_id}")
}

test "a message is renamed if one id went and one came with its wording" {
  expect renamed(`{"a": "Save", "b": "Open", "c": ""}`, `{"x": "Open", "y": "Save", "z": ""}`)
    == ["b → x", "a → y", "c → z"]
}

test "the wording has to be the same, byte for byte" {
  wording = each("Café.", "café", "Café ", "Cafe\u{301}")
  expect renamed(`{"a": "Café"}`, "\{\"b\": \"{wording}\"}") == []
}

test "an id that's in both sources didn't come or go, whatever its wording" {
  expect renamed(`{"a": "Open"}`, `{"a": "Open", "b": "Open"}`) == []
  expect renamed(`{"a": "Open"}`, `{"a": "Shut", "b": "Open"}`) == []
  expect renamed(`{"a": "Open", "b": "Shut"}`, `{"b": "Open"}`) == []
  expect renamed(`{"a": "Open", "b": "Shut"}`, `{"a": "Shut", "b": "Open"}`) == []
  expect renamed(`{"a": "Open", "b": "Open"}`, `{"a": "Open", "c": "Open"}`) == ["b → c"]
}

test "nothing is renamed if another id came or went with that wording" {
  several = each(`{"a": "Open", "b": "Open"}`, `{"a": "Open", "b": "Open", "c": "Open"}`)
  others = each(`{"x": "Open"}`, `{"x": "Open", "y": "Open"}`)
  expect renamed(several, others) == [] and renamed(others, several) == []
}

test "a form is compared only with the same form, and an ordinary message with ordinary ones" {
  var before = Contents(), after = Contents()
  before["a"] = Content { wording: "Sheep" }
  before["a_one"] = Content { wording: "Sheep", form: :one }
  before["a_few"] = Content { wording: "Sheep", form: :few }
  after["b"] = Content { wording: "Sheep" }
  after["b_one"] = Content { wording: "Sheep", form: :one }
  after["b_many"] = Content { wording: "Sheep", form: :many }
  expect find(before, after) == Map.of_pairs([("b", "a"), ("b_one", "a_one")])
}
