import ./samples { french_review, review_of }

fn offered(memory: Memory, review: Review, position: Size) -> List<Text> {
  memory.suggest(review, position).map(found => found.text)
}

test "a removed message's translation is offered for the same wording under a new id" {
  review = french_review()
  expect offered(Memory.new(review), review, 4) == ["Supprimer ce fichier ?"]
}

test "a message's own translation wins a tie, but not against an exact match" {
  review = review_of(
    `{"a": "Open a door", "b": "Open a file", "c": "Open a page"}`,
    `{"a": "Open a door", "b": "Open a page"}`,
    `{"a": "porte", "b": "fichier", "c": "page"}`,
  )
  expect offered(Memory.new(review), review, 1) == ["page", "fichier", "porte"]
}

test "what she approves is offered at once, until she corrects it or takes it back" {
  var review = review_of(`{}`, `{"a": "Open", "b": "Open"}`, `{}`)
  memory = Memory.new(review)
  review.approve(0, "Ouvrr")
  review.approve(0, "Ouvrir")
  expect offered(memory, review, 1) == ["Ouvrir"] and offered(memory, review, 0).is_empty()
  _ = review.undo()
  expect offered(memory, review, 1) == ["Ouvrr"]
}

test "a translation that's blank or of unknown wording isn't offered" {
  review = review_of(`{"a": "Open"}`, `{"c": "Open"}`, `{"a": " ", "b": "Ouvrir"}`)
  expect offered(Memory.new(review), review, 0).is_empty()
}

test "a translation that can't be seen isn't offered" {
  review = review_of(`{"a": "Open"}`, `{"c": "Open"}`, `{"a": "\u2067\u00ad\u2069"}`)
  expect offered(Memory.new(review), review, 0).is_empty()
}
