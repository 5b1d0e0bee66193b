fn likeness(a: Str, b: Str) -> Percent? {
  var index = Index.new()
  index.add(a)
  index.add(b)
  index.query(a).likeness(b)
}

test "likeness is the share of words in the same order" {
  expect likeness("Delete this file", "Delete this folder") == 66
  expect likeness("Delete file", "Delete folder") == 50
  expect likeness("one two three", "three two one") is none
}

test "case, punctuation and placeholders don't count, but it's never 100" {
  expect likeness(`Hello, {name}!`, `hello {user}`) == 99
  expect likeness("…", "?") is none
}

type Word = red | green | blue | white
type Sentence = List<Word> where it.size <= 7

fn longest_common(a: [Word], b: [Word]) -> Int {
  if a.is_empty() or b.is_empty() { return 0 }
  if a[0] == b[0] { return 1 + longest_common(a[1..], b[1..]) }
  max(longest_common(a[1..], b), longest_common(a, b[1..]))
}

test "it agrees with a plain model" (a: Sentence, b: Sentence) {
  percent = 200 * longest_common(a, b) / max(a.size + b.size, 1)
  found = likeness(a.map(word => word.name).join(" "), b.map(word => word.name).join(" "))
  if percent < 50 { expect found is none } else { expect found == min(percent, 99) }
}
