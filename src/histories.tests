// Which translation is current once the files are loaded. histories_model.tests has the models.
import ./review { Review }
import ./samples { french_review, resumed, review_of }
import ./saved

// In the first session.

test "the translation of a message that was removed is kept" {
  gone = Translation {
    source: "Delete this file?",
    text: "Supprimer ce fichier ?",
    is_from_existing: true,
  }

  expect french_review().retired.keys() == ["gone"] and french_review().retired["gone"] == [gone]
}

test "an empty text isn't a translation, unless its source is empty too" {
  sources = `{"a": "Save", "b": ""}`
  review = review_of(sources, sources, `{"a": "", "b": ""}`)
  expect review.messages.map(message => message.status) == [:untranslated, :approved]
}

test "a translation with no old source has to be reviewed" {
  review = review_of(`{}`, `{"a": "Save"}`, `{"a": "Enregistrer"}`)
  expect review.messages[0].status is :stale
}

// In later releases.

test "an approval lapses when the wording changes again" {
  var review = review_of(`{"a": "One"}`, `{"a": "Two"}`, `{"a": "Un"}`)
  review.approve(0, "Deux")
  expect resumed(review, `{"a": "One"}`, `{"a": "Two!"}`, `{"a": "Un"}`).messages[0].status
    is :stale
}

test "a deferred translation is still stale in the next release, though its wording has settled" {
  var review = review_of(`{"a": "One"}`, `{"a": "Two"}`, `{"a": "Un"}`)
  review.defer(0)
  expect resumed(review, `{"a": "Two"}`, `{"a": "Two"}`, `{"a": "Un"}`).messages[0].status is :stale
}

test "a correction to the existing file is taken in, but not over a newer approval" {
  (before, after) = (`{"a": "One", "b": "Same"}`, `{"a": "Two", "b": "Same"}`)
  var review = review_of(before, after, `{"a": "Unn", "b": "Paril"}`)
  review.approve(0, "Deux")
  next = resumed(review, before, after, `{"a": "Un", "b": "Pareil"}`)
  expect next.words_waiting() == 0
  expect next.messages.map(message => message.history.map(translation => translation.text))
    == [["Unn", "Un", "Deux"], ["Paril", "Pareil"]]
}

test "a message that's removed and brought back has its translation" {
  review = review_of(`{"a": "One"}`, `{}`, `{"a": "Un"}`)
  expect resumed(review, `{}`, `{"a": "One"}`, `{}`).messages[0].status is :approved
}

// When the existing file is reverted.

const delete = `{"a":"Delete"}`
const supprimer = `{"a":"Supprimer"}`
const garder = `{"a":"Garder"}`

fn after_bad_commit() -> review.Review {
  resumed(review_of(delete, delete, supprimer), delete, delete, garder)
}

test "a change that's taken back in the existing file is withdrawn, and its text is kept" {
  reverted = resumed(after_bad_commit(), delete, delete, supprimer)
  for review in [reverted, resumed(reverted, delete, delete, supprimer)] {
    expect review.approved_catalog()["a"] == "Supprimer" and review.words_waiting() == 0
    expect review.messages[0].history.any(translation => translation.text == "Garder")
  }
}

test "what she corrects or keeps stands against a text that the review already has" {
  var review = after_bad_commit()
  her_text = each("Effacer", "Garder")
  review.approve(0, her_text)
  expect resumed(review, delete, delete, each(supprimer, garder)).approved_catalog()["a"]
    == her_text
}

test "once the existing file has replaced her correction, it can go back to either text" {
  misspelled = `{"a":"Suprimer"}`
  var review = review_of(delete, delete, misspelled)
  review.approve(0, "Supprimer")
  review = resumed(review, delete, delete, garder)
  (existing, text) = each((garder, "Garder"), (misspelled, "Suprimer"), (supprimer, "Supprimer"))
  expect resumed(review, delete, delete, existing).approved_catalog()["a"] == text
}

test "her own translation comes back when a faulty text is taken back, and then it stands" {
  source = `{"a":"Hi {name}"}`
  var review = review_of(`{}`, source, `{}`)
  review.approve(0, `Salut {name}`)
  review = resumed(review, source, source, `{"a":"Salut"}`)
  expect review.words_waiting() == 1
  for existing in [`{"a":"Salut {name}"}`, `{"a":"Salut"}`] {
    review = resumed(review, source, source, existing)
    expect review.approved_catalog().get("a") == `Salut {name}` and review.words_waiting() == 0
  }
}

test "a text that was made for other wording doesn't come back" {
  review = resumed(review_of(`{"a":"Keep"}`, delete, garder), delete, delete, supprimer)
  expect resumed(review, delete, delete, garder).approved_catalog()["a"] == "Supprimer"
}

test "what an earlier version saved may be hers, so only a later change can be taken back" {
  file = saved.decode(`
    {
      "words_waiting": 0,
      "messages": {
        "a": {
          "status": "approved",
          "translations": [
            {"source": "Delete", "text": "Supprimer"},
            {"source": "Delete", "text": "Garder"}
          ]
        }
      }
    }
    `)
  var review = review_of(delete, delete, each(supprimer, garder), file)
  expect review.approved_catalog()["a"] == "Garder"
  expect resumed(review, delete, delete, supprimer).approved_catalog()["a"] == "Garder"

  review = resumed(review, delete, delete, `{"a":"Jeter"}`)
  expect resumed(review, delete, delete, supprimer).approved_catalog()["a"] == "Supprimer"
}
