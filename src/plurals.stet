// i18next's plural keys, such as files_one and files_other, and the ones that her language needs.
import json { Json }
import ./catalog { Catalog, Document, Hint }
import ./shape { Members, Shape }

// A family's messages are in this order.
pub type Form = zero | one | two | few | many | other

pub Form is Json

// The forms that her language has.
pub type Forms = List<Form> where it.has(:other)

// Reads a list such as "one,few,many,other".
pub fn parse(list: Str) -> Forms? {
  var named = List<Form>()
  for name in list.split(',') { named.push(try Form.from_name(name)) }
  Forms.of(Form.all.filter(form => named.has(form)))
}

// The plural keys of one object that begin with `stem`. `other_id` is that of its `other` form.
data Family { stem: Str, other_id: Str, forms: List<Form> }

fn key_for(stem: Str, form: Form) -> Text { "{stem}_{form.name}" }

fn Family.id(self, form: Form) -> Text { @other_id.trim_suffix("other") + form.name }

// A family has the forms of her language, and `zero` too if the source has it.
fn Family.needs(self, form: Form, hers: Forms) -> Bool {
  hers.has(form) or (form is :zero and @forms.has(:zero))
}

// Returns the family that this key of the object is in.
fn family_of(members: Members, key: Str) -> Family? {
  (stem, some(suffix)) = key.cut_last('_') else return none
  own = try Form.from_name(suffix)
  if stem.ends_with("_ordinal") { return none }
  some(:text(other_id)) = members.get(key_for(stem, :other)) else return none
  forms = Form.all.filter(form => members.get(key_for(stem, form)) is some(:text(_)))
  if forms.has(:one) and forms.has(own) { Family { stem, other_id, forms } } else { none }
}

// A form that a family lacks, and the message whose wording it takes.
data Gap { id: Text, other_id: Text }

fn gaps(source: Document) -> List<Gap> {
  var found = List<Gap>()
  add_gaps(edit found, source.shape)
  found
}

fn add_gaps(edit found: List<Gap>, shape: Shape) {
  match shape {
    :text(_) => {}
    :list(items) => for item in items { add_gaps(edit found, item) }
    :object(members) => for key, member in members {
      add_gaps(edit found, member)
      if not key.ends_with("_other") { continue }
      family = family_of(members, key) else continue
      for form in Form.all {
        if family.forms.has(form) { continue }
        found.push(Gap { id: family.id(form), other_id: family.other_id })
      }
    }
  }
}

// Returns the wording that each existing translation was made for. That covers the forms that she
// doesn't need, since a save records their wording, and she may need them later.
pub fn old_wordings(take old_sources: Document, new_sources: Catalog, hers: Forms?) -> Catalog {
  missing = gaps(old_sources)
  var wordings = take old_sources.texts
  for gap in missing {
    // With no forms known, a key of the new source is an ordinary message.
    if wordings.has(gap.id) or (hers is none and new_sources.has(gap.id)) { continue }
    wordings[gap.id] = copy wordings[gap.other_id]
  }

  wordings
}

// Returns the id of a form that `existing` has, and that a family of the source lacks.
pub fn find_extra_form(source: Document, existing: Catalog) -> Text? {
  gaps(source).first_where(gap => existing.has(gap.id))?.id
}

// She needs a form whose key or id the source uses for something else.
pub data Clash { id: Text }

// Returns the source as it is for her language.
pub fn expand(source: Document, hers: Forms) -> Document {
  var expanded = Document { hints: source.hints }
  expanded.shape = expand_shape(source.shape, source.texts, hers, edit expanded)
  expanded
}

fn expand_shape(shape: Shape, texts: Catalog, hers: Forms, edit expanded: Document) -> Shape {
  match shape {
    :text(id) => {
      expanded.texts[id] = texts[id]
      shape
    }
    :list(items) => :list(items.map(item => expand_shape(item, texts, hers, edit expanded)))
    :object(members) => :object(expand_members(members, texts, hers, edit expanded))
  }
}

fn expand_members(
  members: Members,
  texts: Catalog,
  hers: Forms,
  edit expanded: Document,
) -> Members {
  var shapes = Members()
  for key, member in members {
    family = family_of(members, key) else {
      shapes[key] = expand_shape(member, texts, hers, edit expanded)
      continue
    }

    // The whole family goes where its first key was.
    if expanded.texts.has(family.other_id) { continue }
    for form in Form.all {
      if not family.needs(form, hers) { continue }
      (form_key, id) = (key_for(family.stem, form), family.id(form))
      if family.forms.has(form) {
        expanded.texts[id] = texts[id]
      } else {
        if members.has(form_key) or texts.has(id) { fail Clash { id } }
        expanded.texts[id] = texts[family.other_id]
        expanded.hints[id] = Hint { wording_from: family.other_id }
      }

      shapes[form_key] = :text(id)
    }
  }

  shapes
}
