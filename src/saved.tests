import ./samples { french_json, french_review, new_json, old_json, resumed, review_of }

test "the file has each translation with its wording, and the count of words waiting" {
  var review =
    review_of(`{"a": "Open"}`, `{"a": "Open it", "b": "Two words"}`, `{"a": "Ouvrir", "c": "?"}`)
  review.approve(0, "L'ouvrir")
  expect json.equals(review.to_saved().encode(), `
    {
      "words_waiting": 2,
      "messages": {
        "a": {
          "status": "approved",
          "translations": [
            {"source": "Open", "text": "Ouvrir", "from_existing": true},
            {"source": "Open it", "text": "L'ouvrir"}
          ]
        },
        "b": {"status": "waiting", "translations": []},
        "c": {"status": "removed", "translations": [{"text": "?", "from_existing": true}]}
      }
    }
    `)
}

test "a catalog isn't taken for a saved review" {
  expect decode(each(`{}`, french_json, "")) fails json.Error { .. }
}

test "a session carries on where the last one stopped" {
  var review = french_review()
  review.approve(3, "Choisissez une couleur")
  review.defer(1)
  next = resumed(review, old_json, new_json, french_json)
  expect next.messages == review.messages and next.retired == review.retired
}
