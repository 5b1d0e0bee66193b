import ./memory { Memory }
import ./samples { french_review, review_of }

test "the messages whose wording changed are found" {
  review = french_review()
  expect review.messages.map(message => message.status)
    == [:approved, :stale, :stale, :stale, :untranslated]
  expect review.messages_waiting() == 4 and review.words_waiting() == 6 + 2 + 3 + 3
}

test "the translation of a message that was removed is kept" {
  gone = Translation {
    source: "Delete this file?",
    text: "Supprimer ce fichier ?",
    is_from_existing: true,
  }

  expect french_review().retired.keys() == ["gone"] and french_review().retired["gone"] == [gone]
}

test "an empty text isn't a translation, unless its source is empty too" {
  sources = `{"a": "Save", "b": ""}`
  review = review_of(sources, sources, `{"a": "", "b": ""}`)
  expect review.messages.map(message => message.status) == [:untranslated, :approved]
}

test "a translation with no old source has to be reviewed" {
  review = review_of(`{}`, `{"a": "Save"}`, `{"a": "Enregistrer"}`)
  expect review.messages[0].status is :stale
}

fn statuses(review: Review) -> List<message.Status> { review.messages.map(found => found.status) }

test "a message that's reworded, copied or split in two isn't renamed" {
  (old_sources, existing) = (`{"a":"Delete this file"}`, `{"a":"Supprimer ce fichier"}`)
  reworded = review_of(old_sources, `{"b":"Delete this file."}`, existing)
  expect statuses(reworded) == [:untranslated] and reworded.words_waiting() == 3

  copied = review_of(old_sources, `{"a":"Delete this file","b":"Delete this file"}`, existing)
  expect statuses(copied) == [:approved, :untranslated]
  expect exact_matches(copied, 1) == ["Supprimer ce fichier"]

  split = review_of(old_sources, `{"b":"Delete this file","c":"Delete this file"}`, existing)
  expect statuses(split) == [:untranslated, :untranslated] and split.words_waiting() == 6
}

fn exact_matches(review: Review, position: Size) -> List<Text> {
  offered = Memory.new(review).suggest(review, position)
  offered.filter(found => found.closeness is :exact).map(found => found.text)
}

test "of two messages with one wording, a translation follows only if just one went" {
  (old_sources, existing) = (`{"menu":"Open","state":"Open"}`, `{"menu":"Ouvrir","state":"Ouvert"}`)
  merged = review_of(old_sources, `{"label":"Open"}`, existing)
  expect statuses(merged) == [:untranslated] and exact_matches(merged, 0) == ["Ouvrir", "Ouvert"]
  expect review_of(old_sources, `{"menu":"Open","label":"Open"}`, existing).approved_catalog()
    == Map.of_pairs([("menu", "Ouvrir"), ("label", "Ouvert")])
}

test "a renamed message keeps its own existing translation, and may have none to take over" {
  own = review_of(`{"a":"Save"}`, `{"b":"Save"}`, `{"a":"Enregistrer","b":"Sauver"}`)
  expect own.messages[0].history
    == [Translation { source: none, text: "Sauver", is_from_existing: true }]
  expect statuses(own) == [:stale] and own.approved_catalog().is_empty()
  expect statuses(review_of(`{"a":"Save"}`, `{"b":"Save"}`, `{}`)) == [:untranslated]
}

test "a translation that's taken over is checked like any other" {
  review = review_of(`{"a":"Hi {name}"}`, `{"b":"Hi {name}"}`, `{"a":"Salut {nom}"}`)
  expect statuses(review) == [:faulty]
}

test "approving lowers the count, and deferring doesn't" {
  var review = french_review()
  review.defer(1)
  expect review.words_waiting() == 14
  review.approve(3, "Choisissez une couleur")
  expect review.words_waiting() == 11
}

test "the session's approvals are listed, without what she deferred or took back" {
  var review = french_review()
  review.defer(4)
  review.approve(3, "Choisissez une coleur")
  review.approve(3, "Choisissez une couleur")
  review.approve(1, "Trente jours")
  _ = review.undo()
  expect review.new_approvals() == Map.of_pairs([
    ("colour", Translation { source: "Pick a color", text: "Choisissez une couleur" }),
  ])
}

test "decisions are undone in reverse, and one that changed nothing isn't counted" {
  var review = french_review()
  review.defer(1)
  review.approve(3, "Choisissez une couleur")
  review.approve(0, "Enregistrer")  // This makes the existing file's text her own.
  review.approve(0, "Enregistrer")
  expect review.approve(2, "Bonjour") fails :mismatch(_)
  expect [review.undo(), review.undo(), review.undo(), review.undo()] == [0, 3, 1, none]
  expect review.messages == french_review().messages
}
