// Ranks earlier translations by how close their wording is to a message's.
import ./numbers { Carry }
import ./similarity { Index, Percent }

pub const max_suggestions = 5

// A translation that the message with this id has had, and the wording that it was for.
pub data Earlier { id: Str, source: Str, text: Str }

pub type Closeness = exact | approximate(Percent)

// `text` is what she'd borrow, so it has any numbers that were carried over.
pub data Suggestion { id: Text, source: Text, text: Text, closeness: Closeness, carry: Carry }

// Returns the best suggestions for `wording`, each with a different text. Those that are equally
// close stay in the order of `earlier`.
pub fn rank(wording: Str, earlier: [Earlier], index: Index) -> List<Suggestion> {
  // A match is called exact if, and only if, it's for the very same wording.
  claim every found in result { (found.closeness is :exact) == (found.source == wording) }

  // No exact match is below an approximate one.
  claim every lower in 0..result.size {
    every upper in 0..lower {
      if result[lower].source == wording { result[upper].source == wording }
    }
  }

  // Nor is one left out, unless the list is full of other exact matches.
  claim every wanted in earlier {
    if wanted.source == wording {
      result.any(found => found.source == wording and found.text == wanted.text)
        or (result.size == max_suggestions and result.all(found => found.source == wording))
    }
  }

  var best = exact_matches(wording, earlier)
  spec exact = best
  for (percent, position) in close_wordings(wording, earlier, index) {
    // The exact matches stay at the top, and all that's added below them is approximate.
    invariant every at in 0..exact.size { best[at] == exact[at] }
    invariant every at in exact.size..best.size {
      best[at].source != wording and best[at].closeness is not :exact
    }

    if best.size == max_suggestions { break }
    candidate = earlier[position]
    if candidate.source == wording { continue }
    offer(edit best, approximate_match(wording, candidate, percent))
  }

  best
}

fn exact_matches(wording: Str, earlier: [Earlier]) -> List<Suggestion> {
  claim result.size <= max_suggestions
  claim every found in result { found.source == wording and found.closeness is :exact }
  claim result.size == max_suggestions or every wanted in earlier {
    if wanted.source == wording { result.any(found => found.text == wanted.text) }
  }

  var best = List<Suggestion>()
  for candidate in earlier {
    if candidate.source == wording and best.size < max_suggestions {
      Earlier { id, source, text } = candidate
      offer(edit best, Suggestion { id, source, text, closeness: :exact, carry: :unchanged })
    }
  }

  best
}

fn offer(edit best: List<Suggestion>, take suggestion: Suggestion) {
  if not best.any(found => found.text == suggestion.text) { best.push(suggestion) }
}

// Returns the likeness and position of each wording that's close enough, the closest first.
fn close_wordings(wording: Str, earlier: [Earlier], index: Index) -> List<(Percent, Size)> {
  query = index.query(wording)
  var close = List<(Percent, Size)>()
  for position, candidate in earlier {
    if query.likeness(candidate.source) is some(percent) { close.push((percent, position)) }
  }

  close.sort_by_int(((percent, _)) => -percent)
  close
}

fn approximate_match(wording: Str, candidate: Earlier, percent: Percent) -> Suggestion {
  carry = numbers.carry(candidate.source, wording, candidate.text)
  text = if carry is :carried(changed, _) { changed } else { candidate.text }
  Suggestion {
    id: candidate.id,
    source: candidate.source,
    text,
    closeness: :approximate(percent),
    carry,
  }
}
