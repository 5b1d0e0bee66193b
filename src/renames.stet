// Finds the messages that a release has moved to other ids.
import ./plurals { Form }

// What a message is recognized by. `form` is none for an ordinary message.
pub data Content { wording: Str, form: Form? = none }

// The messages of a source, by their ids.
pub type Contents = Map<Text, Content>

// The old id of each renamed message, by its new one.
pub type Renames = Map<Text, Text>

pub fn find(before: Contents, after: Contents) -> Renames {
  went = only_in(before, after)
  var found = Renames()
  for content, holder in only_in(after, before) {
    if holder is :one(new_id) and went.get(content) is some(:one(old_id)) { found[new_id] = old_id }
  }

  found
}

type Holder = one(id: Str) | several

// Returns which ids have each content, of those that `source` has and `other` doesn't.
fn only_in(source: Contents, other: Contents) -> Map<Content, Holder> {
  from source

  var holders = Map<Content, Holder>()
  for id, content in source {
    if other.has(id) { continue }
    holders[content] = if holders.has(content) { :several } else { :one(id) }
  }

  holders
}
