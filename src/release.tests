// Takes a nested catalog with plural keys through many releases, beside a model that's written from
// README.md. The export is read as an application would read it.
import json
import ./catalog
import ./plurals { Form, Forms }

table Place | prefix: Str {
  top       | ""
  menu      | "menu."
  first     | "tips.0."
  second    | "tips.1."
}

type Stem = n | n_ordinal

data Key { place: Place, stem: Stem, form: Form }

fn Key.name(self) -> Text { "{@stem.name}_{@form.name}" }

fn Key.id(self) -> Text { "{@place.prefix}{@name()}" }

fn all_keys() -> List<Key> {
  Place.all.flat_map(place => Stem.all.flat_map(stem => Form.all.map(form => Key {
    place,
    stem,
    form,
  })))
}

// The wording of each key.
type Source = Map<Key, Text>

// If `is_dotted`, the menu's keys are at the top, and have the same ids.
fn file_of(source: Source, is_dotted: Bool) -> Document {
  var members = List.filled(Place.all.size, List<Text>())
  for key, text in source {
    if key.place is :menu and is_dotted {
      members[0].push("\"{key.id()}\":\"{text}\"")
    } else {
      members[Int(key.place)].push("\"{key.name()}\":\"{text}\"")
    }
  }

  [top, menu, first, second] = members else panic("there are four places")
  nested = "\"menu\":\{{menu.join(",")}},\"tips\":[\{{first.join(",")}},\{{second.join(",")}}]"
  catalog.parse("\{{(top + [nested]).join(",")}}")
}

fn look_up(export: json.Doc, key: Key, is_dotted: Bool) -> Text? {
  node = match key.place {
    :top => export.at(key.name())
    :menu => if is_dotted { export.at(key.id()) } else { export.at("menu").at(key.name()) }
    :first => export.at("tips").item(0).at(key.name())
    :second => export.at("tips").item(1).at(key.name())
  }

  copy try node.as_text()
}

// The wording of this key's message, if it has one.
fn wording_of(source: Source, key: Key, her_forms: [Form]?) -> Text? {
  other = source.get(Key { ..key, form: :other })
  is_family = key.stem is :n and source.has(Key { ..key, form: :one }) and other is not none
  forms = her_forms else return source.get(key)
  if not is_family or (key.form is :zero and source.has(key)) { return source.get(key) }
  if forms.has(key.form) { source.get(key) else other } else { none }
}

// Some keys of one stem. Those of `n` are a family if they have `one` and `other`.
data Group { place: Place, stem: Stem, forms: List<Form>, has_both: Bool, is_reworded: Bool }

fn write(edit source: Source, group: Group) {
  source.retain((key, _) => key.place != group.place or key.stem != group.stem)
  usual: List<Form> = if group.has_both { [:one, :other] } else { [] }
  for form in group.forms + usual {
    source[Key { place: group.place, stem: group.stem, form }] = if group.is_reworded {
      "new {form.name}"
    } else {
      "old {form.name}"
    }
  }
}

type Step =
  | rewrite(Group)
  | reshape
  | give_forms(List<Form>)
  | approve(u8)
  | approve_all
  | release  // The new source becomes the old one, and the export the existing file.

type Steps = List<Step> where it.size <= 12

test "as the shape and her forms change, each form is exported in its place or waits, and none is lost" (
  groups: List<Group>,
  steps: Steps,
) {
  var source = Source(), is_dotted = false, her_forms: Forms? = none
  for group in groups { write(edit source, group) }

  // She starts with a translation of every key, even those that the source doesn't have.
  var translated = Source(), made_for = Map<Key, Text?>()
  for key in all_keys() {
    translated[key] = "first {key.id()}"
    made_for[key] = wording_of(source, key, Form.all)
  }

  var old_sources = file_of(source, is_dotted), existing = file_of(translated, true)
  var file = Release.new(old_sources, old_sources, existing, Saved.empty()).review.to_saved()
  var written = translated.map((key, text) => (key.id(), copy text))
  for number, step in steps {
    match step {
      :rewrite(group) => write(edit source, group)
      :reshape => is_dotted = not is_dotted
      :give_forms(forms) => {
        her_forms = Forms.of(forms + [:other])
        file.plurals = her_forms
      }
      :approve(_) | :approve_all | :release => {}
    }

    var release = Release.new(old_sources, file_of(source, is_dotted), existing, file)
    needed = all_keys().filter(key => wording_of(source, key, her_forms) is not none)
    expect release.review.messages.size == needed.size
    for count, key in needed {
      position = release.review.messages.find_where(message => message.id == key.id())
        else panic("it isn't queued")
      expect release.review.messages[position].source == wording_of(source, key, her_forms)
      if step is :approve_all or (step is :approve(chosen) and chosen % needed.size == count) {
        translated[key] = "{number} {key.id()}"
        made_for[key] = wording_of(source, key, her_forms)
        written.push((key.id(), copy translated[key]))
        release.review.approve(position, translated[key])
      }
    }

    waiting = needed.filter(key => made_for[key] != wording_of(source, key, her_forms))
    expect release.review.words_waiting() == 2 * waiting.size

    export = release.shape.export(release.review.approved_catalog()).encode()
    loaded = json.parse(export)
    has_gap = waiting.any(key => key.place is :first | :second)
    for key in all_keys() {
      is_held_back = has_gap and key.place is :first | :second
      is_exported = needed.has(key) and not waiting.has(key) and not is_held_back
      expect look_up(loaded, key, is_dotted) == if is_exported { translated.get(key) } else { none }
    }

    file = saved.decode(release.review.to_saved().encode())
    for (id, text) in written {
      expect file.messages[id].translations.any(translation => translation.text == text)
    }

    if step is :release {
      old_sources = file_of(source, is_dotted)
      existing = catalog.parse(export)
    }
  }
}

// What a key's message is compared by. Its form counts only in a family, once her forms are known.
fn content_of(source: Source, key: Key, her_forms: [Form]?) -> (Text, Form?)? {
  is_family = key.stem is :n and [Form.one, :other].all(form => source.has(Key { ..key, form }))
  (
    try wording_of(source, key, her_forms),
    if is_family and her_forms is not none { key.form } else { none },
  )
}

fn renamed_from(before: Source, after: Source, key: Key, her_forms: [Form]?) -> Key? {
  content = try content_of(after, key, her_forms)
  came = all_keys().filter(other => {
    content_of(after, other, her_forms) == content and wording_of(before, other, her_forms) is none
  })

  went = all_keys().filter(other => {
    content_of(before, other, her_forms) == content and wording_of(after, other, her_forms) is none
  })

  if came == [key] and went.size == 1 { went[0] } else { none }
}

// A group that a release moves. If `is_alike`, all its forms have one wording.
data Move { group: Group, place: Place, stem: Stem, is_alike: Bool }

type Moves = List<Move> where it.size <= 4

test "as groups of keys move, just the renamed messages take over a translation" (
  moves: Moves,
  forms: List<Form>?,
  strays: List<Key>,
) {
  var before = Source(), after = Source()
  for move in moves {
    write(edit before, move.group)
    write(edit after, Group { ..move.group, place: move.place, stem: move.stem })
    if not move.is_alike { continue }
    for form in move.group.forms {
      before[Key { place: move.group.place, stem: move.group.stem, form }] = "alike"
      after[Key { place: move.place, stem: move.stem, form }] = "alike"
    }
  }

  her_forms: Forms? = if forms is some(given) { Forms.of(given + [:other]) } else { none }
  translated_keys =
    all_keys().filter(key => wording_of(before, key, her_forms) is not none) + strays
  translated = Map.of(translated_keys, key => (key, "first {key.id()}"))
  release = Release.new(
    file_of(before, false),
    file_of(after, true),
    file_of(translated, true),
    Saved { ..Saved.empty(), plurals: her_forms },
  )
  for message in release.review.messages {
    key = all_keys().first_where(key => key.id() == message.id) else panic("it isn't a key")
    old_key = renamed_from(before, after, key, her_forms)
    expect release.hints.get(message.id)?.renamed_from == old_key?.id()
    if not translated.has(key) and old_key is some(from) {
      expect message.status is :approved and message.history.last()?.text == translated[from]
    } else {
      expect message.history.last()?.text == translated.get(key)
    }
  }
}
