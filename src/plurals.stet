// i18next's plural keys, such as files_one and files_other, and the ones that her language needs.
import json { Json }
import ./catalog { Catalog, Document, Hint }
import ./renames { Content, Contents }
import ./shape { Members, Route, Shape, inside, text_at }

// A family's messages are in this order.
pub type Form = zero | one | two | few | many | other

pub Form is Json

// The forms that her language has.
pub type Forms = List<Form> where it.has(:other)

// Reads a list such as "one,few,many,other".
pub fn parse(list: Str) -> Forms? {
  var named = List<Form>()
  for name in list.split(',') { named.push(try Form.from_name(name)) }
  Forms.of(Form.all.filter(form => named.has(form)))
}

// The plural keys of one object that begin with `stem`. `other_id` is that of its `other` form.
data Family { stem: Str, other_id: Str, forms: List<Form> }

fn key_for(stem: Str, form: Form) -> Text { "{stem}_{form.name}" }

fn Family.id(self, form: Form) -> Text { @other_id.trim_suffix("other") + form.name }

// A family has the forms of her language, and `zero` too if the source has it.
fn Family.needs(self, form: Form, her_forms: Forms) -> Bool {
  her_forms.has(form) or (form is :zero and @forms.has(:zero))
}

// Returns the family that this key of the object is in.
fn family_of(members: Members, key: Str) -> Family? {
  claim if result is not none { members.get(key) is some(:text(_)) }
  claim every stem: Text {
    if is_family(members, stem) and key == spelled(stem, :other) { result?.stem == stem }
  }

  (stem, some(suffix)) = key.cut_last('_') else return none
  own = try Form.from_name(suffix)
  if stem.ends_with("_ordinal") { return none }
  some(:text(other_id)) = members.get(key_for(stem, :other)) else return none
  forms = Form.all.filter(form => members.get(key_for(stem, form)) is some(:text(_)))
  if forms.has(:one) and forms.has(own) { Family { stem, other_id, forms } } else { none }
}

// Returns the families at any depth.
fn families(shape: Shape) -> List<Family> {
  var found = List<Family>()
  add_families(edit found, shape)
  found
}

fn add_families(edit found: List<Family>, shape: Shape) {
  from shape

  match shape {
    :text(_) => {}
    :list(items) => for item in items { add_families(edit found, item) }
    :object(members) => for key, member in members {
      add_families(edit found, member)
      if key.ends_with("_other") and family_of(members, key) is some(family) { found.push(family) }
    }
  }
}

// From the id of each form that a family has no key for to the id of its `other` form.
type Gaps = Map<Text, Text>

fn gaps(source: Document) -> Gaps {
  var found = Gaps()
  for family in families(source.shape) {
    for form in Form.all {
      if not family.forms.has(form) { found[family.id(form)] = family.other_id }
    }
  }

  found
}

data Wording { text: Str, is_from_other: Bool }

// A form's wording is the source's own text for its id, or else that of its family's `other` form.
//
// The three functions below share this rule, and differ in which forms they apply it to:
// - `contents` is for finding renames, so it has the forms that she needs.
// - `old_wordings` is for recording what a translation was made for, so it has all six.
// - `expand` is for the queue and the export, so it has the forms that she needs, and each has to
//   have a place. It's the only one that refuses a source.
fn wording_of(id: Str, other_id: Str, texts: Catalog) -> Wording {
  from texts

  own = texts.get(id) else return Wording { text: texts[other_id], is_from_other: true }
  Wording { text: own, is_from_other: false }
}

// Returns the messages that the source has for her language, old or new.
pub fn contents(source: Document, her_forms: Forms?) -> Contents {
  claim if her_forms is none {
    every id: Text {
      result.get(id)?.wording == source.texts.get(id) and result.get(id)?.form is none
    }
  }

  var found = Contents()
  found.reserve(source.texts.size)
  for id, wording in source.texts { found[id] = Content { wording } }
  forms = her_forms else return found
  for family in families(source.shape) {
    for form in Form.all {
      id = family.id(form)

      // If a key outside the family gives this id, it stays an ordinary message.
      if not family.forms.has(form) and source.texts.has(id) { continue }
      if family.needs(form, forms) {
        found[id] = Content { wording: wording_of(id, family.other_id, source.texts).text, form }
      } else {
        _ = found.swap_remove(id)
      }
    }
  }

  found
}

// Returns the wording that each existing translation was made for. That covers the forms that she
// doesn't need, since a save records their wording, and she may need them later.
pub fn old_wordings(
  take old_sources: Document,
  new_sources: Catalog,
  her_forms: Forms?,
) -> Catalog {
  missing = gaps(old_sources)
  var wordings = take old_sources.texts
  for id, other_id in missing {
    // With no forms known, a key of the new source is an ordinary message.
    if her_forms is none and new_sources.has(id) { continue }
    wordings[id] = copy wording_of(id, other_id, wordings).text
  }

  wordings
}

// Returns the id of a form that `existing` has, and that a family of the source lacks.
pub fn find_extra_form(source: Document, existing: Catalog) -> Text? {
  gaps(source).keys().first_where(id => existing.has(id))
}

// She needs a form whose key or id the source uses for something else.
pub data Clash { id: Text }

// Returns the new source as it is for her language.
pub fn expand(source: Document, her_forms: Forms) -> Document {
  // Every family, at any depth, has a message for each of her forms, under that form's key.
  claim if succeeds {
    every route: Route {
      covers(result.shape, source.shape, route, her_forms)
        and if text_at(result.shape, route) is some(id) { result.texts.has(id) }
    }
  }

  // A wording is the source's own for that id, or else that of the id that the screen names.
  claim if succeeds {
    every id, wording in result.texts {
      source.texts.get(id) == wording
        or (not source.texts.has(id)
          and result.hints.get(id)?.wording_from is some(other_id)
          and source.texts.get(other_id) == wording)
    }
  }

  shape = expand_shape(source.shape, source.texts, her_forms)
  missing = gaps(source)
  var texts = Catalog(), hints = source.hints
  texts.reserve(source.texts.size)
  for id in shape.texts() {
    if missing.get(id) is some(other_id) {
      wording = wording_of(id, other_id, source.texts)
      texts[id] = wording.text
      if wording.is_from_other { hints[id] = Hint { wording_from: other_id } }
    } else {
      texts[id] = source.texts[id]
    }
  }

  Document { shape, texts, hints }
}

fn expand_shape(shape: Shape, texts: Catalog, her_forms: Forms) -> Shape {
  claim if succeeds { is_expansion(result, shape, her_forms) }

  match shape {
    :text(_) => shape
    :list(items) => {
      var shapes = List<Shape>()
      for position, item in items {
        invariant shapes.size == position
        invariant every done in 0..position { is_expansion(shapes[done], items[done], her_forms) }

        shapes.push(expand_shape(item, texts, her_forms))
      }

      :list(shapes)
    }
    :object(members) => {
      var shapes = Members(), stems = Set<Text>()
      for key, member in members {
        invariant every stem in stems { has_forms(shapes, members, stem, her_forms) }
        invariant every stem: Text {
          if is_family(members, stem) { _rest.has(spelled(stem, :other)) or stems.has(stem) }
        }

        invariant every done, part in members {
          _rest.has(done)
            or part is :text(_)
            or (shapes.get(done) is some(expanded) and is_expansion(expanded, part, her_forms))
        }

        if family_of(members, key) is some(family) {
          // The whole family goes where its first key was.
          if stems.add(family.stem) { add_family(edit shapes, family, members, texts, her_forms) }
        } else {
          shapes[key] = expand_shape(member, texts, her_forms)
        }
      }

      :object(shapes)
    }
  }
}

fn add_family(
  edit shapes: Members,
  family: Family,
  members: Members,
  texts: Catalog,
  her_forms: Forms,
) {
  claim if succeeds { has_forms(shapes, members, family.stem, her_forms) }
  claim every key: Text {
    identical(shapes.get(key), (old shapes).get(key))
      or (shapes.get(key) is some(:text(_)) and is_free(members, key))
  }

  for form in Form.all {
    if not family.needs(form, her_forms) { continue }
    (key, id) = (key_for(family.stem, form), family.id(form))
    is_taken = if members.get(key) is some(member) { member is not :text(_) } else { texts.has(id) }
    if is_taken { fail Clash { id } }
    shapes[key] = :text(id)
  }
}

spec fn spelled(stem: Str, form: Form) -> [u8] { stem + "_" + form.name }

spec fn is_family(members: Members, stem: Str) -> Bool {
  members.get(spelled(stem, :one)) is some(:text(_))
    and members.get(spelled(stem, :other)) is some(:text(_))
    and not stem.ends_with("_ordinal")
}

// The source doesn't use this key for an object or a list.
spec fn is_free(members: Members, key: [u8]) -> Bool { members.get(key) is none | some(:text(_)) }

spec fn has_forms(expanded: Members, members: Members, stem: Str, her_forms: Forms) -> Bool {
  every form in her_forms {
    expanded.get(spelled(stem, form)) is some(:text(_)) and is_free(members, spelled(stem, form))
  }
}

// Each family of the object that `source` has at `route` has her forms there in `expanded`.
pub spec fn covers(expanded: Shape, source: Shape, route: Route, her_forms: Forms) -> Bool {
  match route {
    :here => if source is :object(members) {
      expanded is :object(shapes) and every stem: Text {
        if is_family(members, stem) { has_forms(shapes, members, stem, her_forms) }
      }
    }
    :through(step, rest) => if inside(source, step) is some(part) and part is not :text(_) {
      inside(expanded, step) is some(expanded_part) and covers(expanded_part, part, rest, her_forms)
    }
  }
}

spec fn is_expansion(expanded: Shape, source: Shape, her_forms: Forms) -> Bool {
  (if source is :text(_) { expanded is :text(_) })
    and every route: Route { covers(expanded, source, route, her_forms) }
}
