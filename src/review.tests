import ./samples { french_review, review_of }

test "the messages whose wording changed are found" {
  review = french_review()
  expect review.messages.map(message => message.status)
    == [:approved, :stale, :stale, :stale, :untranslated]
  expect review.messages_waiting() == 4 and review.words_waiting() == 6 + 2 + 3 + 3
}

test "approving lowers the count, and deferring doesn't" {
  var review = french_review()
  review.defer(1)
  expect review.words_waiting() == 14
  review.approve(3, "Choisissez une couleur")
  expect review.words_waiting() == 11
}

test "the session's approvals are listed, without what she deferred or took back" {
  var review = french_review()
  review.defer(4)
  review.approve(3, "Choisissez une coleur")
  review.approve(3, "Choisissez une couleur")
  review.approve(1, "Trente jours")
  _ = review.undo()
  expect review.new_approvals() == Map.of_pairs([
    ("colour", Translation { source: "Pick a color", text: "Choisissez une couleur" }),
  ])
}

test "decisions are undone in reverse, and one that changed nothing isn't counted" {
  var review = french_review()
  review.defer(1)
  review.approve(3, "Choisissez une couleur")
  review.approve(0, "Enregistrer")  // This makes the existing file's text her own.
  review.approve(0, "Enregistrer")
  expect review.approve(2, "Bonjour") fails :mismatch(_)
  expect [review.undo(), review.undo(), review.undo(), review.undo()] == [0, 3, 1, none]
  expect review.messages == french_review().messages
}
