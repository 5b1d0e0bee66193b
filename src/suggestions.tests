// Each pair is a wording and its translation.
fn ranked(wording: Str, pairs: [(Str, Str)]) -> List<(Closeness, Text)> {
  var index = Index.new()
  index.add(wording)
  for (source, _) in pairs { index.add(source) }
  earlier = pairs.map(((source, text)) => Earlier { id: "id", source, text })
  rank(wording, earlier, index).map(found => (found.closeness, found.text))
}

test "the closest comes first, and one that's far off isn't offered" {
  pairs = [
    ("Delete this folder", "folder"),
    ("Open the door", "door"),
    ("delete this file!", "nearly"),
    ("Delete this file", "exact"),
    ("Delete this page", "page"),
  ]
  expect ranked("Delete this file", pairs) == [
    (:exact, "exact"),
    (:approximate(99), "nearly"),
    (:approximate(66), "folder"),
    (:approximate(66), "page"),
  ]
}

test "an exact match is found behind any number of near ones" {
  near = ["a", "b", "c", "d", "e", "f"].map(text => ("Save.", text))
  expect ranked("Save", near + [("Save", "z")]).map(found => found.1) == ["z", "a", "b", "c", "d"]
}

test "a wording with no words can match exactly" {
  expect ranked(`{a}: {b}`, [(`{a} {b}`, "x"), (`{a}: {b}`, "y")]) == [(:exact, "y")]
}

test "a match stays approximate after its numbers are carried, and a text is offered once" {
  pairs = [("In 5 days", "Dans 5 jours"), ("In 7 days", "Dans 7 jours"), ("In 9 days", "Sous 9 j")]
  expect ranked("In 9 days", pairs) == [(:exact, "Sous 9 j"), (:approximate(66), "Dans 9 jours")]
}
