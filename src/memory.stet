// The translation memory: finds the earlier translations in a review that could be borrowed.
import ./invisible { is_blank }
import ./message { Translation, is_current_for }
import ./review { Review }
import ./similarity { Index }
import ./suggestions { Earlier, Suggestion, has_exact_first, offers_exact }

pub type Memory { index: Index }

// Every wording that the review was loaded with is indexed. A decision never brings another.
pub spec fn Memory.is_for(self, review: Review) -> Bool {
  (every message in review.loaded {
    @index.has(message.source) and has_wordings(@index, message.history)
  }) and every _, history in review.retired { has_wordings(@index, history) }
}

spec fn has_wordings(index: Index, history: [Translation]) -> Bool {
  every translation in history {
    if translation.source is some(source) { index.has(source) }
  }
}

// The new wordings are indexed too, so that what she approves later can be found at once.
pub fn Memory.new(review: Review) -> Memory {
  claim result.is_for(review)

  var index = Index.new()
  for message in review.messages {
    index.add(message.source)
    add_wordings(edit index, message.history)
  }

  for _, history in review.retired { add_wordings(edit index, history) }
  Memory { index }
}

fn add_wordings(edit index: Index, history: [Translation]) {
  claim has_wordings(index, history)
  claim every wording: Text {
    if (old index).has(wording) { index.has(wording) }
  }

  for translation in history {
    if translation.source is some(source) { index.add(source) }
  }
}

// The translation at `at` isn't blank, and no later one of the same wording has superseded it, as
// one does when she corrects it, or the existing file replaces or withdraws it.
spec fn is_standing(history: [Translation], at: Int) -> Bool {
  0 <= at < history.size
    and not is_blank(history[at].text)
    and every later in at + 1..history.size { history[later].source != history[at].source }
}

// `found` offers the translation of `wording` that stands in `history`, if there is one.
spec fn covers_exact(found: [Suggestion], wording: Str, history: [Translation]) -> Bool {
  every at, translation in history {
    if translation.source == wording and is_standing(history, at) {
      offers_exact(found, wording, translation.text)
    }
  }
}

// The message with this id has a standing translation of `source`, and it's `text`.
spec fn stands_in_review(review: Review, id: Str, source: Str, text: Str) -> Bool {
  (any message in review.messages {
    message.id == id and stands_in(message.history, source, text)
  }) or (review.retired.get(id) is some(history) and stands_in(history, source, text))
}

spec fn stands_in(history: [Translation], source: Str, text: Str) -> Bool {
  any at, translation in history {
    is_standing(history, at) and translation.source == source and translation.text == text
  }
}

pub fn Memory.suggest(self, review: Review, position: Size) -> List<Suggestion> {
  require position < review.messages.size
  proved require @is_for(review)
  spec wording = review.messages[position].source
  claim has_exact_first(result, wording) and result.size <= suggestions.max_suggestions

  // No exact match is missed, whichever message has it, unless it's this one's current translation.
  claim every other, message in review.messages {
    (other == position and is_current_for(message.history, wording))
      or covers_exact(result, wording, message.history)
  }

  claim every _, history in review.retired { covers_exact(result, wording, history) }

  // Each suggestion is a translation that the review has, whether she approved it or it came from
  // the existing file. It's shown with the wording that it was really for.
  claim every found in result {
    any text: Text {
      stands_in_review(review, found.id, found.source, text) and found.is_made_from(text, wording)
    }
  }

  earlier = gather(review, position)
  suggestions.rank(review.messages[position].source, earlier, @index)
}

// Returns the translations that could be offered for the message at `position`.
fn gather(review: Review, position: Size) -> List<Earlier> {
  require position < review.messages.size
  claim every other, message in review.messages {
    (other == position and is_current_for(message.history, message.source))
      or lists_all(result, message.history)
  }

  claim every _, history in review.retired { lists_all(result, history) }
  claim all_stand_in_review(result, review)

  wanted = review.messages[position]

  // Its own translations come first, so that they win a tie. But one that it already has for this
  // wording isn't an earlier one.
  var earlier = List<Earlier>()
  add_history(edit earlier, wanted.id, wanted.history)
  if wanted.status is :approved | :faulty { earlier.retain(own => own.source != wanted.source) }

  for other, message in review.messages {
    invariant all_stand_in_review(earlier, review)
    invariant is_current_for(wanted.history, wanted.source) or lists_all(earlier, wanted.history)
    invariant every done in 0..other {
      done == position or lists_all(earlier, review.messages[done].history)
    }

    if other != position { add_history(edit earlier, message.id, message.history) }
  }

  for id, history in review.retired {
    invariant every done, its_history in review.retired {
      _rest.has(done) or lists_all(earlier, its_history)
    }

    add_history(edit earlier, id, history)
  }

  earlier
}

spec fn lists_all(earlier: [Earlier], history: [Translation]) -> Bool {
  every at, translation in history {
    if is_standing(history, at) and translation.source is some(source) {
      earlier.any(listed => listed.source == source and listed.text == translation.text)
    }
  }
}

spec fn all_stand_in_review(earlier: [Earlier], review: Review) -> Bool {
  every listed in earlier {
    stands_in_review(review, listed.id, listed.source, listed.text)
  }
}

// Adds the newest first, and leaves out any that's blank, or that was corrected, replaced or
// withdrawn.
fn add_history(edit earlier: List<Earlier>, id: Str, history: [Translation]) {
  from id, history
  claim (old earlier).is_prefix_of(earlier) and lists_all(earlier, history)
  claim every at in old earlier.size..earlier.size {
    earlier[at].id == id and stands_in(history, earlier[at].source, earlier[at].text)
  }

  for at, translation in reverse history {
    source = translation.source else continue
    is_superseded = history[at + 1..].any(later => later.source == source)
    if is_superseded or is_blank(translation.text) { continue }
    earlier.push(Earlier { id, source, text: translation.text })
  }
}
