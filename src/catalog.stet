// The files that an application ships: JSON objects that hold texts, objects and lists.
import json

// The text of each message, by its id, which is its keys and list positions joined by dots.
pub type Catalog = Map<Text, Text>

// Why a file isn't a catalog.
pub type Fault =
  | unreadable(json.Error)
  | half_character
  | repeated(id: Text)
  | not_text(id: Text)
  | too_deep(id: Text)

pub Fault is Shown {
  fn text(self) -> LogLine {
    match self {
      :unreadable(e) => "{e}"
      :half_character => "it has an escape for half a surrogate pair"
      :repeated(id) => "it gives {id} twice"
      :not_text(id) => "it has a number, a boolean or null for {id}"
      :too_deep(id) => "it nests more than 100 levels deep at {id}"
    }
  }
}

pub fn parse(contents: [u8]) -> Catalog {
  // Some editors on Windows begin a file with a byte-order mark.
  source = contents.strip_prefix("\u{feff}") else contents

  // Repeats and depth are checked below, where the id is known.
  options = json.Options { allow_duplicates: true, keep_deeper_raw: true }
  var texts = Catalog()
  {
    file = json.parse_with(source, options)
    if json.has_lone_surrogate(source) { fail Fault.half_character }
    read_object(file.root().entries(), "", edit texts)
  } catch json.Error(e) {
    fail Fault.unreadable(e)
  }

  texts
}

// `prefix` is what the id of each member begins with.
fn read_object(members: json.Members, prefix: Str, edit texts: Catalog) {
  var keys = Set<Text>()
  for member in members {
    id = "{prefix}{member.name}"
    read_value(member.value, id, edit texts)
    if not keys.add(member.name) { fail Fault.repeated(id) }
  }
}

fn read_value(node: json.Node, id: Str, edit texts: Catalog) {
  match node.value() {
    :text(text) => if texts.put(id, text) is not none { fail Fault.repeated(id) }
    :list(items) => for position, item in items.list() {
      read_value(item, "{id}.{position}", edit texts)
    }
    :object(members) => read_object(members, "{id}.", edit texts)
    :raw => fail Fault.too_deep(id)
    :number(_) | :bool(_) | :null | :missing => fail Fault.not_text(id)
  }
}

pub fn encode(catalog: Catalog) -> Text { json.pretty(json.encode(catalog)) + "\n" }

pub proof fn reads_back(catalog: Catalog) { claim json.decode<Catalog>(encode(catalog)) == catalog }
