// The translation memory: finds the earlier translations in a review that could be borrowed.
import ./message { Translation }
import ./review { Review }
import ./similarity { Index }
import ./suggestions { Earlier, Suggestion }

pub type Memory { index: Index }

// The new wordings are indexed too, so that what she approves later can be found at once.
pub fn Memory.new(review: Review) -> Memory {
  var index = Index.new()
  for message in review.messages {
    index.add(message.source)
    add_wordings(edit index, message.history)
  }

  for _, history in review.retired { add_wordings(edit index, history) }
  Memory { index }
}

fn add_wordings(edit index: Index, history: [Translation]) {
  for translation in history {
    if translation.source is some(source) { index.add(source) }
  }
}

// `review` is the one that the memory was made for.
pub fn Memory.suggest(self, review: Review, position: Size) -> List<Suggestion> {
  wanted = review.messages[position]

  // Its own translations come first, so that they win a tie. But one that it already has for this
  // wording isn't an earlier one.
  var earlier = List<Earlier>()
  add_history(edit earlier, wanted.id, wanted.history)
  if wanted.status is :approved | :faulty { earlier.retain(own => own.source != wanted.source) }

  for other, message in review.messages {
    if other != position { add_history(edit earlier, message.id, message.history) }
  }

  for id, history in review.retired { add_history(edit earlier, id, history) }
  suggestions.rank(wanted.source, earlier, @index)
}

// Adds the newest first, and leaves out any that she went on to correct.
fn add_history(edit earlier: List<Earlier>, id: Str, history: [Translation]) {
  from id, history

  for at, translation in reverse history {
    source = translation.source else continue
    is_corrected = history[at + 1..].any(later => later.source == source)
    if is_corrected or translation.text.is_blank() { continue }
    earlier.push(Earlier { id, source, text: translation.text })
  }
}
