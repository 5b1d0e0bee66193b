// Ranks earlier translations by how close their wording is to a message's.
import ./numbers { Carry }
import ./similarity { Index, Percent }

pub const max_suggestions = 5

// A translation that the message with this id has had, and the wording that it was for.
pub data Earlier { id: Str, source: Str, text: Str }

pub type Closeness = exact | approximate(Percent)

// `text` is what she'd borrow, so it has any numbers that were carried over.
pub data Suggestion { id: Text, source: Text, text: Text, closeness: Closeness, carry: Carry }

// A match is called exact if, and only if, it's for the very same wording, and no exact match is
// below an approximate one.
pub spec fn has_exact_first(suggestions: [Suggestion], wording: Str) -> Bool {
  (every found in suggestions { (found.closeness is :exact) == (found.source == wording) })
    and every lower in 0..suggestions.size {
      every upper in 0..lower {
        if suggestions[lower].source == wording { suggestions[upper].source == wording }
      }
    }
}

// `text` is offered as an exact match, unless the list is full of other exact matches.
pub spec fn offers_exact(suggestions: [Suggestion], wording: Str, text: Str) -> Bool {
  suggestions.any(found => found.source == wording and found.text == text)
    or (suggestions.size == max_suggestions and suggestions.all(found => found.source == wording))
}

// Its text is `original`, unless it's an approximate match whose numbers were carried over.
pub spec fn Suggestion.is_made_from(self, original: Str, wording: Str) -> Bool {
  if @carry is :carried(changed, _) {
    @source != wording and @text == changed and @carry == numbers.carry(@source, wording, original)
  } else {
    @text == original
  }
}

// Returns the best suggestions for `wording`, each with a different text. Those that are equally
// close stay in the order of `earlier`.
pub fn rank(wording: Str, earlier: [Earlier], index: Index) -> List<Suggestion> {
  proved require index.has(wording) and earlier.all(candidate => index.has(candidate.source))
  claim has_exact_first(result, wording) and result.size <= max_suggestions
  claim every wanted in earlier {
    if wanted.source == wording { offers_exact(result, wording, wanted.text) }
  }

  claim every found in result {
    any origin in earlier {
      found.id == origin.id
        and found.source == origin.source
        and found.is_made_from(origin.text, wording)
    }
  }

  var best = exact_matches(wording, earlier)
  spec exact = best
  for (percent, position) in close_wordings(wording, earlier, index) {
    // The exact matches stay at the top, and all that's added below them is approximate.
    invariant every at in 0..exact.size { best[at] == exact[at] }
    invariant every at in exact.size..best.size {
      best[at].source != wording and best[at].closeness is not :exact
    }

    if best.size == max_suggestions { break }
    candidate = earlier[position]
    if candidate.source == wording { continue }
    offer(edit best, approximate_match(wording, candidate, percent))
  }

  best
}

fn exact_matches(wording: Str, earlier: [Earlier]) -> List<Suggestion> {
  claim result.size <= max_suggestions
  claim every found in result { found.source == wording and found.closeness is :exact }
  claim every found in result {
    any origin in earlier {
      found.id == origin.id
        and found.source == origin.source
        and found.is_made_from(origin.text, wording)
    }
  }

  claim result.size == max_suggestions or every wanted in earlier {
    if wanted.source == wording { result.any(found => found.text == wanted.text) }
  }

  var best = List<Suggestion>()
  for candidate in earlier {
    if candidate.source == wording and best.size < max_suggestions {
      Earlier { id, source, text } = candidate
      offer(edit best, Suggestion { id, source, text, closeness: :exact, carry: :unchanged })
    }
  }

  best
}

fn offer(edit best: List<Suggestion>, take suggestion: Suggestion) {
  if not best.any(found => found.text == suggestion.text) { best.push(suggestion) }
}

// Returns the likeness and position of each wording that's close enough, the closest first.
fn close_wordings(wording: Str, earlier: [Earlier], index: Index) -> List<(Percent, Size)> {
  proved require index.has(wording) and earlier.all(candidate => index.has(candidate.source))

  query = index.query(wording)
  var close = List<(Percent, Size)>()
  for position, candidate in earlier {
    if query.likeness(candidate.source) is some(percent) { close.push((percent, position)) }
  }

  close.sort_by_int(((percent, _)) => -percent)
  close
}

fn approximate_match(wording: Str, candidate: Earlier, percent: Percent) -> Suggestion {
  carry = numbers.carry(candidate.source, wording, candidate.text)
  text = if carry is :carried(changed, _) { changed } else { candidate.text }
  Suggestion {
    id: candidate.id,
    source: candidate.source,
    text,
    closeness: :approximate(percent),
    carry,
  }
}
