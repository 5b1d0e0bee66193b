fn marked(runs: [Run]) -> List<Text> {
  runs.filter(run => run.style.underline).map(run => run.text)
}

test "only the words that changed are marked" {
  runs = changes("Your trial ends in 14 days.", "Your free trial ends in 30 days.")
  expect marked(runs.before) == ["14"] and marked(runs.after) == ["free ", "30"]
}

test "a change of spacing is marked" {
  expect marked(changes("Save", "Save ").after) == ["␣"]
  expect marked(changes("Save\n", "Save").before) == ["↵\n"]
}

test "something is marked whenever the wordings differ" (before: Text, after: Text) {
  runs = changes(before, after)
  expect (marked(runs.before) + marked(runs.after)).is_empty() == (before == after)
}
