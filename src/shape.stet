// Where a catalog keeps each message, and how an export puts the translations in those places.
import json { Json }
import ./catalog { Catalog }

// In a source's shape, each text is a message's id. In an export, it's the translation.
pub type Shape = text(Text) | list(List<Shape>) | object(Members)
pub type Members = Map<Text, Shape>

pub Shape is Json { tag = :untagged }

// The way that an application takes to a message.
pub spec type Route = here | through(Step, Route)
pub spec type Step = key(Text) | position(Int)

// The text that an application finds at the end of `route`.
pub spec fn text_at(shape: Shape, route: Route) -> Text? {
  :through(step, rest) = route else return if shape is :text(text) { text } else { none }
  text_at(try inside(shape, step), rest)
}

pub spec fn inside(shape: Shape, step: Step) -> Shape? {
  match step {
    :key(key) => if shape is :object(members) { members.get(key) } else { none }
    :position(position) => if shape is :list(items) { items.get(position) } else { none }
  }
}

// The approved translation of the message that the source has at `route`.
pub spec fn approved_at(source: Shape, approved: Catalog, route: Route) -> Text? {
  approved.get(try text_at(source, route))
}

// Every message inside is approved.
pub spec fn is_finished(source: Shape, approved: Catalog) -> Bool {
  every route: Route {
    if text_at(source, route) is some(id) { approved.has(id) }
  }
}

// `route` leads into a list that has a message that isn't approved.
pub spec fn is_held_back(source: Shape, approved: Catalog, route: Route) -> Bool {
  if source is :list(_) { return not is_finished(source, approved) }
  :through(step, rest) = route else return false
  inside(source, step) is some(member) and is_held_back(member, approved, rest)
}

// Returns all the texts, in order.
pub fn Shape.texts(self) -> List<Str> {
  claim is_listed(self, result)

  var texts = List<Str>()
  add_texts(edit texts, self)
  texts
}

fn add_texts(edit texts: List<Str>, shape: Shape) {
  from shape
  claim is_listed(shape, texts)
  claim every text in old texts { texts.has(text) }

  match shape {
    :text(text) => texts.push(text)
    :list(items) => for item in items { add_texts(edit texts, item) }
    :object(members) => for _, member in members { add_texts(edit texts, member) }
  }
}

pub spec fn is_listed(shape: Shape, texts: [Str]) -> Bool {
  every route: Route {
    if text_at(shape, route) is some(text) { texts.has(text) }
  }
}

// Returns the export of a source that has this shape.
pub fn Shape.export(self, approved: Catalog) -> Shape {
  // Wherever the application looks, it finds the approved translation of the message that the
  // source has there, unless that's held back. It finds nothing else.
  claim every route: Route {
    text_at(result, route)
      == if is_held_back(self, approved, route) { none } else { approved_at(self, approved, route) }
  }

  fill_part(self, approved) else :object(Members())
}

// Leaves out what isn't approved, and returns none if that leaves nothing.
fn fill_part(shape: Shape, approved: Catalog) -> Shape? {
  claim is_part(result, shape, approved)

  // A gap in a list would shift the rest.
  :object(members) = shape else return fill_whole(shape, approved)
  var filled = Members()
  for key, member in members {
    invariant every other, _ in filled { members.has(other) and not _rest.has(other) }
    invariant every done, source in members {
      _rest.has(done) or is_part(filled.get(done), source, approved)
    }

    if fill_part(member, approved) is some(part) { filled[key] = part }
  }

  if filled.is_empty() and not members.is_empty() { none } else { :object(filled) }
}

// Returns none unless every message inside is approved.
fn fill_whole(shape: Shape, approved: Catalog) -> Shape? {
  claim if result is some(whole) {
    is_whole(whole, shape, approved)
  } else {
    not is_finished(shape, approved)
  }

  match shape {
    :text(id) => {
      prove text_at(shape, :here) == id
      :text(try approved.get(id))
    }
    :list(items) => {
      var filled = List<Shape>()
      for position, item in items {
        invariant filled.size == position
        invariant every done in 0..position { is_whole(filled[done], items[done], approved) }

        proof finished_inside(shape, approved, :position(position))
        filled.push(try fill_whole(item, approved))
      }

      :list(filled)
    }
    :object(members) => {
      var filled = Members()
      for key, member in members {
        invariant every other: Text {
          filled.has(other) == (members.has(other) and not _rest.has(other))
        }

        invariant every done, whole in filled {
          members.has(done) and is_whole(whole, members[done], approved)
        }

        proof finished_inside(shape, approved, :key(key))
        filled[key] = try fill_whole(member, approved)
      }

      :object(filled)
    }
  }
}

spec fn is_part(part: Shape?, source: Shape, approved: Catalog) -> Bool {
  every route: Route {
    (if part is some(filled) { text_at(filled, route) } else { none })
      == if is_held_back(source, approved, route) {
        none
      } else {
        approved_at(source, approved, route)
      }
  }
}

// Every message of `source` is approved, and `whole` has its translation in the same place.
spec fn is_whole(whole: Shape, source: Shape, approved: Catalog) -> Bool {
  is_finished(source, approved) and every route: Route {
    text_at(whole, route) == approved_at(source, approved, route)
  }
}

proof fn finished_inside(source: Shape, approved: Catalog, step: Step) {
  claim if is_finished(source, approved) and inside(source, step) is some(part) {
    is_finished(part, approved)
  }

  if inside(source, step) is some(part) {
    prove every route: Route {
      text_at(source, :through(step, route)) == text_at(part, route)
    }
  }
}

// Returns the file for an export. If there's a `locale`, which is JSON, the file begins with it.
pub fn Shape.encode(self, locale: Str? = none) -> Text {
  var written = json.encode_deep(self) catch _ { panic("a catalog that's too deep isn't loaded") }
  if locale is some(value) {
    comma = if written == `{}` { "" } else { "," }
    written.insert(1, "\"@@locale\":{value}{comma}")
  }

  json.pretty(written) + "\n"
}

pub proof fn reads_back(shape: Shape) {
  claim if shape.encode() returns file { json.means(file, shape) }
}
