import ./samples { french_json, french_review, new_json, old_json, resumed, review_of }
import ./review

test "the file has each translation with its wording, and the count of words waiting" {
  var review =
    review_of(`{"a": "Open"}`, `{"a": "Open it", "b": "Two words"}`, `{"a": "Ouvrir", "c": "?"}`)
  review.approve(0, "L'ouvrir")
  expect json.equals(review.to_saved().encode(), `
    {
      "words_waiting": 2,
      "messages": {
        "a": {
          "status": "approved",
          "translations": [
            {"source": "Open", "text": "Ouvrir", "from_existing": true},
            {"source": "Open it", "text": "L'ouvrir"}
          ]
        },
        "b": {"status": "waiting", "translations": []},
        "c": {"status": "removed", "translations": [{"text": "?", "from_existing": true}]}
      }
    }
    `)
}

test "a catalog isn't taken for a saved review" {
  expect decode(each(`{}`, french_json, "")) fails json.Error { .. }
}

test "a session carries on where the last one stopped" {
  var review = french_review()
  review.approve(3, "Choisissez une couleur")
  review.defer(1)
  next = resumed(review, old_json, new_json, french_json)
  expect next.messages == review.messages and next.retired == review.retired
}

test "an approval lapses when the wording changes again" {
  var review = review_of(`{"a": "One"}`, `{"a": "Two"}`, `{"a": "Un"}`)
  review.approve(0, "Deux")
  expect resumed(review, `{"a": "One"}`, `{"a": "Two!"}`, `{"a": "Un"}`).messages[0].status
    is :stale
}

test "a deferred translation is still stale in the next release, though its wording has settled" {
  var review = review_of(`{"a": "One"}`, `{"a": "Two"}`, `{"a": "Un"}`)
  review.defer(0)
  expect resumed(review, `{"a": "Two"}`, `{"a": "Two"}`, `{"a": "Un"}`).messages[0].status is :stale
}

test "a correction to the existing file is taken in, but not over a newer approval" {
  (before, after) = (`{"a": "One", "b": "Same"}`, `{"a": "Two", "b": "Same"}`)
  var review = review_of(before, after, `{"a": "Unn", "b": "Paril"}`)
  review.approve(0, "Deux")
  next = resumed(review, before, after, `{"a": "Un", "b": "Pareil"}`)
  expect next.words_waiting() == 0
  expect next.messages.map(message => message.history.map(translation => translation.text))
    == [["Unn", "Un", "Deux"], ["Paril", "Pareil"]]
}

test "a message that's removed and brought back has its translation" {
  review = review_of(`{"a": "One"}`, `{}`, `{"a": "Un"}`)
  expect resumed(review, `{}`, `{"a": "One"}`, `{}`).messages[0].status is :approved
}

const delete = `{"a":"Delete"}`
const supprimer = `{"a":"Supprimer"}`
const garder = `{"a":"Garder"}`

fn after_bad_commit() -> review.Review {
  resumed(review_of(delete, delete, supprimer), delete, delete, garder)
}

test "a change that's taken back in the existing file is withdrawn, and its text is kept" {
  reverted = resumed(after_bad_commit(), delete, delete, supprimer)
  for review in [reverted, resumed(reverted, delete, delete, supprimer)] {
    expect review.approved_catalog()["a"] == "Supprimer" and review.words_waiting() == 0
    expect review.messages[0].history.any(translation => translation.text == "Garder")
  }
}

test "what she corrects or keeps stands against a text that the review already has" {
  var review = after_bad_commit()
  hers = each("Effacer", "Garder")
  review.approve(0, hers)
  expect resumed(review, delete, delete, each(supprimer, garder)).approved_catalog()["a"] == hers
}

test "her own translation comes back when a faulty text is taken back, and then it stands" {
  source = `{"a":"Hi {name}"}`
  var review = review_of(`{}`, source, `{}`)
  review.approve(0, `Salut {name}`)
  review = resumed(review, source, source, `{"a":"Salut"}`)
  expect review.words_waiting() == 1
  for existing in [`{"a":"Salut {name}"}`, `{"a":"Salut"}`] {
    review = resumed(review, source, source, existing)
    expect review.approved_catalog().get("a") == `Salut {name}` and review.words_waiting() == 0
  }
}

test "a text that was made for other wording doesn't come back" {
  review = resumed(review_of(`{"a":"Keep"}`, delete, garder), delete, delete, supprimer)
  expect resumed(review, delete, delete, garder).approved_catalog()["a"] == "Supprimer"
}

test "what an earlier version saved may be hers, so only a later change can be taken back" {
  file = decode(`
    {
      "words_waiting": 0,
      "messages": {
        "a": {
          "status": "approved",
          "translations": [
            {"source": "Delete", "text": "Supprimer"},
            {"source": "Delete", "text": "Garder"}
          ]
        }
      }
    }
    `)
  var review = review_of(delete, delete, each(supprimer, garder), file)
  expect review.approved_catalog()["a"] == "Garder"
  expect resumed(review, delete, delete, supprimer).approved_catalog()["a"] == "Garder"

  review = resumed(review, delete, delete, `{"a":"Jeter"}`)
  expect resumed(review, delete, delete, supprimer).approved_catalog()["a"] == "Supprimer"
}

table Wording | text: Str      | word_count: Int | has_name: Bool {
  short       | "Hello"        | 1               | false
  long        | "Hello there"  | 2               | false
  named       | `Hello {name}` | 1               | true
}

fn Wording.catalog(self) -> Text { json.object().text("a", @text).finish() }

type Step = release(Wording) | approve(has_name: Bool) | defer

// The application's file is never updated here, though its old source moves on with each release.
test "over many releases, a message is approved only for the wording that she last saw" (
  steps: List<Step>,
) {
  var wording = Wording.short, seen = Wording.short, texts: List<Text> = ["Salut"]
  var review = review_of(`{"a": "Hello"}`, `{"a": "Hello"}`, `{"a": "Salut"}`)
  for number, step in steps {
    match step {
      :release(next) => {
        review = resumed(review, wording.catalog(), next.catalog(), `{"a": "Salut"}`)
        wording = next
      }
      :approve(has_name) => {
        text = if has_name { "{number} \{name}" } else { "{number}" }
        if has_name == wording.has_name {
          review.approve(0, text)
          texts.push(text)
          seen = wording
        } else {
          expect review.approve(0, text) fails :mismatch(_)
        }
      }
      :defer => review.defer(0)
    }

    file = review.to_saved()
    expect (file.messages["a"].status is :approved) == (seen == wording)
    expect file.words_waiting == if seen == wording { 0 } else { wording.word_count }
    expect file.messages["a"].translations.map(translation => translation.text) == texts
  }
}
