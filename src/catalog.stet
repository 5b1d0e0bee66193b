// The files that an application ships: JSON objects that hold texts, objects and lists.
import json
import ./shape { Members, Shape }

// The text of each message, by its id, which is its keys and list positions joined by dots.
pub type Catalog = Map<Text, Text>

// What a catalog's file holds.
pub data Document {
  shape: Shape = :object(Members()),
  texts: Catalog = Catalog(),
  hints: Hints = Hints(),
  locale: Text? = none,  // its top-level "@@locale", as JSON
}

// What's shown with a message, besides its wording.
pub data Hint {
  description: Text? = none,
  wording_from: Text? = none,  // the id that a plural form takes its wording from, if it has none
  renamed_from: Text? = none,  // its id in the old source, if it was renamed
}

pub type Hints = Map<Text, Hint>

// Why a file isn't a catalog.
pub type Fault =
  | unreadable(json.Error)
  | half_character
  | repeated(id: Text)
  | not_text(id: Text)
  | too_deep(id: Text)

pub Fault is Shown {
  fn text(self) -> LogLine {
    match self {
      :unreadable(e) => "{e}"
      :half_character => "it has an escape for half a surrogate pair"
      :repeated(id) => "it gives {id} twice"
      :not_text(id) => "it has a number, a boolean or null for {id}"
      :too_deep(id) => "it nests more than 100 levels deep at {id}"
    }
  }
}

pub fn parse(contents: [u8]) -> Document {
  // Some editors on Windows begin a file with a byte-order mark.
  source = contents.strip_prefix("\u{feff}") else contents

  // Repeats and depth are checked below, where the id is known, and not inside a note.
  options = json.Options { allow_duplicates: true, keep_deeper_raw: true }
  file = json.parse_with(source, options) catch e { fail Fault.unreadable(e) }
  if json.has_lone_surrogate(source) { fail Fault.half_character }
  members = file.root().entries() catch e { fail Fault.unreadable(e) }
  var document = Document { locale: file.root().get("@@locale")?.json() }
  document.shape = read_object(members, "", edit document)
  document
}

// `prefix` is what the id of each member begins with.
fn read_object(members: json.Members, prefix: Str, edit document: Document) -> Shape {
  var shapes = Members(), notes = List<json.Member>()
  for member in members {
    if is_note(member) {
      notes.push(member)
      continue
    }

    shape = read_value(member.value, "{prefix}{member.name}", edit document)
    if shapes.put(member.name, shape) is not none { fail Fault.repeated("{prefix}{member.name}") }
  }

  for note in notes {
    if shapes.get(note.name[1..]) is some(:text(id))
        and note.value.at("description").as_text() is some(description) {
      document.hints[id] = Hint { description }
    }
  }

  :object(shapes)
}

fn is_note(member: json.Member) -> Bool {
  member.name.starts_with("@@")
    or (member.name.starts_with("@") and member.value.value() is :object(_))
}

fn read_value(node: json.Node, take id: Text, edit document: Document) -> Shape {
  match node.value() {
    :text(text) => {
      if document.texts.put(id, text) is not none { fail Fault.repeated(id) }
      :text(id)
    }
    :list(items) => {
      var shapes = List<Shape>()
      for item in items {
        shapes.push(read_value(item, "{id}.{shapes.size}", edit document))
      }

      :list(shapes)
    }
    :object(members) => read_object(members, "{id}.", edit document)
    :raw => fail Fault.too_deep(id)
    :number(_) | :bool(_) | :null | :missing => fail Fault.not_text(id)
  }
}
