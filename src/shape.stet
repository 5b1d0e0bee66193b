// Where a catalog keeps each message, and how an export puts the translations in those places.
import json { Json }
import ./catalog { Catalog }

// In a source's shape, each text is a message's id. In an export, it's the translation.
pub type Shape = text(Text) | list(List<Shape>) | object(Members)
pub type Members = Map<Text, Shape>

pub Shape is Json { tag = :untagged }

// Returns all the texts, in order.
pub fn Shape.texts(self) -> List<Str> {
  var texts = List<Str>()
  add_texts(edit texts, self)
  texts
}

fn add_texts(edit texts: List<Str>, shape: Shape) {
  from shape

  match shape {
    :text(text) => texts.push(text)
    :list(items) => for item in items { add_texts(edit texts, item) }
    :object(members) => for _, member in members { add_texts(edit texts, member) }
  }
}

// Returns the export of a source that has this shape.
pub fn Shape.export(self, approved: Catalog) -> Shape {
  fill_part(self, approved) else :object(Members())
}

// Leaves out what isn't approved, and returns none if that leaves nothing.
fn fill_part(shape: Shape, approved: Catalog) -> Shape? {
  // A gap in a list would shift the rest.
  :object(members) = shape else return fill_whole(shape, approved)
  var filled = Members()
  for key, member in members {
    if fill_part(member, approved) is some(part) { filled[key] = part }
  }

  if filled.is_empty() and not members.is_empty() { none } else { :object(filled) }
}

// Returns none unless every message inside is approved.
fn fill_whole(shape: Shape, approved: Catalog) -> Shape? {
  match shape {
    :text(id) => :text(try approved.get(id))
    :list(items) => {
      var filled = List<Shape>()
      for item in items { filled.push(try fill_whole(item, approved)) }
      :list(filled)
    }
    :object(members) => {
      var filled = Members()
      for key, member in members { filled[key] = try fill_whole(member, approved) }
      :object(filled)
    }
  }
}

// Returns the file for an export. If there's a `locale`, which is JSON, the file begins with it.
pub fn Shape.encode(self, locale: Str? = none) -> Text {
  var written = json.encode_deep(self) catch _ { panic("a catalog that's too deep isn't loaded") }
  if locale is some(value) {
    comma = if written == `{}` { "" } else { "," }
    written.insert(1, "\"@@locale\":{value}{comma}")
  }

  json.pretty(written) + "\n"
}

pub proof fn reads_back(shape: Shape) {
  claim json.is_copy(json.decode<Shape>(shape.encode()), shape)
}
