// Finds the messages that a release has moved to other ids.
import ./plurals { Form }

// What a message is recognized by. `form` is none for an ordinary message.
pub data Content { wording: Str, form: Form? = none }

// The messages of a source, by their ids.
pub type Contents = Map<Text, Content>

// The old id of each renamed message, by its new one.
pub type Renames = Map<Text, Text>

// Of the ids that `source` has and `other` doesn't, just `id` has this content.
pub spec fn is_sole(id: Str, content: Content, source: Contents, other: Contents) -> Bool {
  source.get(id) == content and not other.has(id) and every rival, its_content in source {
    rival == id or other.has(rival) or its_content != content
  }
}

pub spec fn is_rename(old_id: Str, new_id: Str, before: Contents, after: Contents) -> Bool {
  after.get(new_id) is some(content)
    and is_sole(new_id, content, after, before)
    and is_sole(old_id, content, before, after)
}

pub fn find(before: Contents, after: Contents) -> Renames {
  claim every new_id, old_id in result { is_rename(old_id, new_id, before, after) }
  claim every new_id, _ in after {
    every old_id, _ in before {
      if is_rename(old_id, new_id, before, after) { result.get(new_id) == old_id }
    }
  }

  // One translation is never handed to two messages.
  claim every first, old_id in result {
    every second, other_id in result { first == second or old_id != other_id }
  }

  went = only_in(before, after)
  came = only_in(after, before)
  var found = Renames()
  for content, holder in came {
    invariant every new_id, old_id in found { is_rename(old_id, new_id, before, after) }
    invariant every done, its_holder in came {
      if its_holder is :one(new_id) and went.get(done) is some(:one(old_id)) {
        _rest.has(done) or found.get(new_id) == old_id
      }
    }

    if holder is :one(new_id) and went.get(content) is some(:one(old_id)) { found[new_id] = old_id }
  }

  found
}

type Holder = one(id: Str) | several

// Returns which ids have each content, of those that `source` has and `other` doesn't.
fn only_in(source: Contents, other: Contents) -> Map<Content, Holder> {
  from source
  claim every content, holder in result {
    if holder is :one(id) { is_sole(id, content, source, other) }
  }

  claim every id, content in source {
    if is_sole(id, content, source, other) {
      result.get(content) is some(:one(sole)) and sole == id
    }
  }

  var holders = Map<Content, Holder>()
  for id, content in source {
    invariant every done, its_content in source {
      _rest.has(done)
        or other.has(done)
        or (holders.get(its_content) is some(holder) and if holder is :one(sole) { sole == done })
    }

    invariant every seen, holder in holders {
      match holder {
        :one(sole) => source.get(sole) == seen and not other.has(sole) and not _rest.has(sole)
        :several => every sole: Text { not is_sole(sole, seen, source, other) }
      }
    }

    if other.has(id) { continue }
    holders[content] = if holders.has(content) { :several } else { :one(id) }
  }

  holders
}
