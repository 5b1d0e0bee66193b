import server/scenarios { read_file }
import ./memory { Memory }
import ./message { Status, Translation }
import ./review { Review }
import ./samples { resumed, review_of, texts_of }
import ./scenes {
  expect_export, expect_shown, press, quit, saved_translations, screen, start, with_files,
}

// Which messages are renamed.

fn ordinary(texts: Map<Text, Text>) -> Contents {
  var contents = Contents()
  for id, wording in texts { contents[id] = Content { wording } }
  contents
}

// Each rename, as in "a → b".
fn renamed(old_sources: Str, new_sources: Str) -> List<Text> {
  (before, after) = (texts_of(old_sources), texts_of(new_sources))
  find(ordinary(before), ordinary(after)).map((new_id, old_id) => "{old_id} → {new_id}")
}

test "a message is renamed if one id went and one came with its wording" {
  expect renamed(`{"a": "Save", "b": "Open", "c": ""}`, `{"x": "Open", "y": "Save", "z": ""}`)
    == ["b → x", "a → y", "c → z"]
}

test "the wording has to be the same, byte for byte" {
  wording = each("Café.", "café", "Café ", "Cafe\u{301}")
  expect renamed(`{"a": "Café"}`, "\{\"b\": \"{wording}\"}") == []
}

test "an id that's in both sources didn't come or go, whatever its wording" {
  expect renamed(`{"a": "Open"}`, `{"a": "Open", "b": "Open"}`) == []
  expect renamed(`{"a": "Open"}`, `{"a": "Shut", "b": "Open"}`) == []
  expect renamed(`{"a": "Open", "b": "Shut"}`, `{"b": "Open"}`) == []
  expect renamed(`{"a": "Open", "b": "Shut"}`, `{"a": "Shut", "b": "Open"}`) == []
  expect renamed(`{"a": "Open", "b": "Open"}`, `{"a": "Open", "c": "Open"}`) == ["b → c"]
}

test "nothing is renamed if another id came or went with that wording" {
  several = each(`{"a": "Open", "b": "Open"}`, `{"a": "Open", "b": "Open", "c": "Open"}`)
  others = each(`{"x": "Open"}`, `{"x": "Open", "y": "Open"}`)
  expect renamed(several, others) == [] and renamed(others, several) == []
}

test "a form is compared only with the same form, and an ordinary message with ordinary ones" {
  var before = Contents(), after = Contents()
  before["a"] = Content { wording: "Sheep" }
  before["a_one"] = Content { wording: "Sheep", form: :one }
  before["a_few"] = Content { wording: "Sheep", form: :few }
  after["b"] = Content { wording: "Sheep" }
  after["b_one"] = Content { wording: "Sheep", form: :one }
  after["b_many"] = Content { wording: "Sheep", form: :many }
  expect find(before, after) == Map.of_pairs([("b", "a"), ("b_one", "a_one")])
}

// What a renamed message takes over.

fn statuses(review: Review) -> List<Status> { review.messages.map(found => found.status) }

fn exact_matches(review: Review, position: Size) -> List<Text> {
  offered = Memory.new(review).suggest(review, position)
  offered.filter(found => found.closeness is :exact).map(found => found.text)
}

const under_a = `{"a": "Two"}`
const under_b = `{"b": "Two"}`

test "a message that's reworded, copied or split in two isn't renamed" {
  (old_sources, existing) = (`{"a":"Delete this file"}`, `{"a":"Supprimer ce fichier"}`)
  reworded = review_of(old_sources, `{"b":"Delete this file."}`, existing)
  expect statuses(reworded) == [:untranslated] and reworded.words_waiting() == 3

  copied = review_of(old_sources, `{"a":"Delete this file","b":"Delete this file"}`, existing)
  expect statuses(copied) == [:approved, :untranslated]
  expect exact_matches(copied, 1) == ["Supprimer ce fichier"]

  split = review_of(old_sources, `{"b":"Delete this file","c":"Delete this file"}`, existing)
  expect statuses(split) == [:untranslated, :untranslated] and split.words_waiting() == 6
}

test "of two messages with one wording, a translation follows only if just one went" {
  (old_sources, existing) = (`{"menu":"Open","state":"Open"}`, `{"menu":"Ouvrir","state":"Ouvert"}`)
  merged = review_of(old_sources, `{"label":"Open"}`, existing)
  expect statuses(merged) == [:untranslated] and exact_matches(merged, 0) == ["Ouvrir", "Ouvert"]
  expect review_of(old_sources, `{"menu":"Open","label":"Open"}`, existing).approved_catalog()
    == Map.of_pairs([("menu", "Ouvrir"), ("label", "Ouvert")])
}

test "a renamed message keeps its own existing translation, and may have none to take over" {
  own = review_of(`{"a":"Save"}`, `{"b":"Save"}`, `{"a":"Enregistrer","b":"Sauver"}`)
  expect own.messages[0].history
    == [Translation { source: none, text: "Sauver", is_from_existing: true }]
  expect statuses(own) == [:stale] and own.approved_catalog().is_empty()
  expect statuses(review_of(`{"a":"Save"}`, `{"b":"Save"}`, `{}`)) == [:untranslated]
}

test "a translation that's taken over is checked like any other" {
  review = review_of(`{"a":"Hi {name}"}`, `{"b":"Hi {name}"}`, `{"a":"Salut {nom}"}`)
  expect statuses(review) == [:faulty]
}

test "a renamed message takes over what she approved in the review, and the old id keeps it" {
  var review = review_of(`{"a": "One"}`, under_a, `{"a": "Un"}`)
  review.approve(0, "Deux")
  next = resumed(review, under_a, under_b, `{"a": "Un"}`)
  expect next.approved_catalog() == Map.of_pairs([("b", "Deux")])
  expect next.messages[0].history == review.messages[0].history
  expect next.retired["a"] == review.messages[0].history
}

test "a translation that was stale is still stale after a rename, and its deferral ends" {
  var review = review_of(`{"a": "One"}`, under_a, `{"a": "Un"}`)
  review.defer(0)
  next = resumed(review, under_a, under_b, `{"a": "Un"}`)
  expect next.messages[0].status is :stale and not next.messages[0].is_deferred
  expect next.to_saved().messages["a"].status is :removed and next.words_waiting() == 1
}

test "a renamed message keeps a saved translation of its own, even a stale one" {
  earlier = review_of(`{"b": "One"}`, `{}`, `{"b": "Un"}`)
  next = resumed(earlier, under_a, under_b, `{"a": "Deux"}`)
  expect next.messages[0].history
    == [Translation { source: "One", text: "Un", is_from_existing: true }]
}

test "an empty text, or a saved entry with no translations, doesn't stop a takeover" {
  var earlier = review_of(`{}`, under_b, `{}`)
  earlier.defer(0)
  next = resumed(earlier, under_a, under_b, `{"a": "Deux", "b": ""}`)
  expect next.approved_catalog() == Map.of_pairs([("b", "Deux")])
  expect not next.messages[0].is_deferred
}

test "a text that she corrected doesn't come back when the existing file's key is renamed too" {
  var review = review_of(under_a, under_a, `{"a": "Deu"}`)
  review.approve(0, "Deux")
  moved = resumed(review, under_a, under_b, `{"a": "Deu"}`)
  expect resumed(moved, under_b, under_b, `{"b": "Deu"}`).approved_catalog()["b"] == "Deux"
}

// The rest run the whole program.

// Runs a scene on a release that has moved file.delete to documents.remove.
fn with_renamed_message(scene: fn()) {
  with_files(
    `{"save":"Save","file":{"delete":"Delete this file"}}`,
    `{"save":"Save","documents":{"remove":"Delete this file"}}`,
    `{"save":"Enregistrer","file":{"delete":"Supprimer ce fichier"}}`,
    scene,
  )
}

fn saved_texts(id: Str) -> List<Text> {
  saved_translations(id).map(translation => translation.text)
}

const english_docs = `{"docs_one":"{{count}} file","docs_other":"{{count}} files"}`

const polish_docs =
  `{"docs_one":"{{count}} plik","docs_few":"{{count}} pliki","docs_other":"{{count}} pliku"}`

fn with_renamed_family(scene: fn()) {
  with_files(
    english_docs.replace("docs_", "files_"),
    english_docs,
    polish_docs.replace("docs_", "files_"),
    scene,
  )
}

test "a translation follows a renamed message with no decision, and is written at the next save"
    with scenarios {
  with_renamed_message(() => {
    process = start("2 of 2 approved")
    expect_shown(process, ["0 words waiting"])
    expect not screen(process).contains("Renamed")
    press(process, "\x1b[B", "documents.remove (approved)")
    expect_shown(process, ["Renamed from file.delete"])
    press(process, "u", "nothing to undo")
    quit(process)
    _ = expect_export(`{"save":"Enregistrer","documents":{"remove":"Supprimer ce fichier"}}`)
    expect read_file("out.json") is none

    press(start("2 of 2 approved"), "s", "Saved")
    expect saved_texts(each("documents.remove", "file.delete")) == ["Supprimer ce fichier"]
  })
}

test "an edit of a renamed message lasts, and the old id keeps its translation" with scenarios {
  with_renamed_message(() => {
    first = start("2 of 2 approved")
    press(first, "\x1b[Be\x15Effacer ce fichier\r", "Approved documents.remove")
    quit(first)
    expect saved_texts("file.delete") == ["Supprimer ce fichier"]

    second = start("2 of 2 approved")
    press(second, "\x1b[B", "documents.remove (approved)")
    expect_shown(second, ["Yours Effacer ce fichier", "Renamed from file.delete"])
    _ = expect_export(`{"save":"Enregistrer","documents":{"remove":"Effacer ce fichier"}}`)
  })
}

test "each of her forms follows a renamed family" with scenarios {
  with_renamed_family(() => {
    process = start("3 of 4 approved", "--plurals one,few,many,other")
    expect_shown(process, ["docs_many (untranslated)", "1 word waiting"])
    expect_shown(process, ["Wording taken from docs_other", "Renamed from files_many"])
    _ = expect_export(polish_docs, "--plurals one,few,many,other")
  })
}

test "a form that the sources lack follows once she gives her forms, even after a save"
    with scenarios {
  with_renamed_family(() => {
    press(start("2 of 2 approved"), "s", "Saved")
    _ = expect_export(`{"docs_one":"{{count}} plik","docs_other":"{{count}} pliku"}`)
    _ = expect_export(polish_docs, "--plurals one,few,many,other")
  })
}
