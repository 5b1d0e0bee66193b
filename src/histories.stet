// Pairs each translation that's loaded with the wording that it was made for.
import ./catalog { Catalog }
import ./message { Translation, is_current_for }
import ./renames { Renames }
import ./saved { Saved }

// The translations that each message has had, by its id. The last is the current one.
pub type Histories = Map<Text, List<Translation>>

// The translations that earlier sessions left for this id.
pub spec fn saved_history(saved: Saved, id: Str) -> [Translation] {
  if saved.messages.get(id) is some(entry) { entry.translations } else { [] }
}

// The existing file's text for this id, unless that means "not translated".
spec fn existing_text(old_sources: Catalog, existing: Catalog, id: Str) -> Str? {
  text = try existing.get(id)
  if text.is_empty() and old_sources.get(id) != "" { none } else { text }
}

// The existing file's translation for this id, unless the saved file has that text already.
pub spec fn new_arrival(
  old_sources: Catalog,
  existing: Catalog,
  saved: Saved,
  id: Str,
) -> Translation? {
  text = try existing_text(old_sources, existing, id)
  if saved_history(saved, id).any(known => known.text == text) { return none }
  Translation { source: old_sources.get(id), text, is_from_existing: true }
}

// If the current translation came from the existing file, which has now gone back to `text`, this
// is the earlier translation of the same wording that has that text.
spec fn reverted_to(known: [Translation], text: Str) -> Translation? {
  current = try known.last()
  if not current.is_from_existing or current.text == text { return none }
  known.last_where(earlier => earlier.text == text and earlier.source == current.source)
}

// The history that the files give this id.
pub spec fn loaded_history(
  old_sources: Catalog,
  new_sources: Catalog,
  existing: Catalog,
  saved: Saved,
  id: Str,
) -> [Translation] {
  // Nothing is dropped, and nothing is made up.
  claim every known in saved_history(saved, id) { result.has(known) }
  claim if new_arrival(old_sources, existing, saved, id) is some(arrival) { result.has(arrival) }
  claim every found in result {
    saved_history(saved, id).has(found) or new_arrival(old_sources, existing, saved, id) == found
  }

  known = saved_history(saved, id)
  text = existing_text(old_sources, existing, id) else return known
  if reverted_to(known, text) is some(earlier) { return known + [earlier] }
  arrival = new_arrival(old_sources, existing, saved, id) else return known
  if new_sources.get(id) is some(wording)
      and is_current_for(known, wording)
      and arrival.source != wording {
    known[..known.size - 1] + [arrival, known[known.size - 1]]
  } else {
    known + [arrival]
  }
}

// The id whose history a message starts the session with. That's its own, unless it was renamed and
// has no translation, existing or saved.
pub spec fn origin(
  old_sources: Catalog,
  existing: Catalog,
  saved: Saved,
  renames: Renames,
  id: Str,
) -> Str {
  old_id = renames.get(id) else return id
  has_none =
    saved_history(saved, id).is_empty() and new_arrival(old_sources, existing, saved, id) is none
  if has_none { old_id } else { id }
}

// `existing` has translations of `old_sources`, and `saved` is what earlier sessions left.
pub fn load(
  old_sources: Catalog,
  new_sources: Catalog,
  existing: Catalog,
  saved: Saved,
) -> Histories {
  claim every id: Text {
    (result.get(id) else []) == loaded_history(old_sources, new_sources, existing, saved, id)
  }

  var histories = Histories()
  for id, entry in saved.messages { histories[id] = entry.translations }
  for id, text in existing {
    invariant every other: Text {
      (histories.get(other) else [])
        == if _rest.has(other) {
          saved_history(saved, other)
        } else {
          loaded_history(old_sources, new_sources, existing, saved, other)
        }
    }

    source = old_sources.get(id)

    // Other tools write an empty text for a message that hasn't been translated.
    if text.is_empty() and source != "" { continue }
    add_existing(
      edit histories.get_or_insert(id, []),
      Translation { source, text, is_from_existing: true },
      new_sources.get(id),
    )
  }

  histories
}

fn add_existing(edit history: List<Translation>, take existing: Translation, new_source: Str?) {
  // The saved file knows better which wording a text was for. Otherwise a translation that she
  // deferred in one release would pass for approved in the next, whose old source is that wording.
  if history.any(known => known.text == existing.text) {
    return take_back_change(edit history, existing.text)
  }

  // A change to a translation of other wording doesn't displace what she approved for this one.
  if new_source is some(wording)
      and existing.source != wording
      and history.last()?.source == wording {
    history.insert(history.size - 1, existing)
  } else {
    history.push(existing)
  }
}

// The existing file may take back a change of its own, but not one of hers. The translation that
// returns is as it was saved, so if she had approved it, it's hers again.
fn take_back_change(edit history: List<Translation>, text: Str) {
  current = history.last() else return
  if not current.is_from_existing or current.text == text { return }
  earlier = history.last_where(known => known.text == text and known.source == current.source)
  history.push(earlier else return)
}
