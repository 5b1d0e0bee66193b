// All the messages of a release, and the translator's decisions about them.
import ./catalog { Catalog }
import ./histories { Histories, loaded_history, origin, saved_history }
import ./message { Message, Translation, is_current_for, refusal }
import ./plurals { Forms }
import ./renames { Renames }
import ./saved { Entry, Saved }

// A message as it was before a decision.
type Undo { position: Size, before: Message }

pub type Review {
  pub readonly messages: List<Message>,
  pub readonly retired: Histories,  // for the messages that this release doesn't have
  pub readonly plurals: Forms?,     // her language's, if they're known
  undo_stack: List<Undo> = [],
  pub readonly revision: Int = 0,                 // how many times it has changed
  pub readonly loaded: ProofOnly<List<Message>>,  // as the session began
}
  // Each id has one history, so that saving can't replace one with another.
  claim @messages.all_distinct(message => message.id)
  claim every message in @messages { not @retired.has(message.id) }

  // No decision or undo changes a wording, or drops or alters a translation that was loaded.
  claim @messages.size == @loaded.size
  claim every position, message in @messages { message.follows(@loaded[position]) }
  claim every undo in @undo_stack {
    undo.position < @loaded.size and undo.before.follows(@loaded[undo.position])
  }
  claim every method {
    identical(@loaded, old @loaded)
      and identical(@retired, old @retired)
      and @plurals == old @plurals
  }

  // Saving goes by the revision, so it mustn't miss a change.
  claim every method {
    @revision > old @revision or (@revision == old @revision and @messages == old @messages)
  }

// `existing` has translations of `old_sources`, and `saved` is what earlier sessions left.
pub fn Review.new(
  old_sources: Catalog,
  new_sources: Catalog,
  existing: Catalog,
  saved: Saved = Saved.empty(),
  renames: Renames = Renames(),
) -> Review {
  claim result.loaded == result.messages and result.revision == 0 and result.undo_stack.is_empty()
  claim result.plurals == saved.plurals

  // Every message of the release is there, with the wording that it has now.
  claim result.messages.size == new_sources.size
  claim every position, entry in new_sources.entry_list() {
    result.messages[position].id == entry.key and result.messages[position].source == entry.value
  }

  claim every id, _ in new_sources { result.messages.any(message => message.id == id) }

  // Each has its own history or its old id's, and each that this release doesn't have keeps its
  // own.
  claim every message in result.messages {
    id = origin(old_sources, existing, saved, renames, message.id)
    message.history == loaded_history(old_sources, new_sources, existing, saved, id)
  }

  claim every id: Text {
    (result.retired.get(id) else [])
      == if new_sources.has(id) {
        []
      } else {
        loaded_history(old_sources, new_sources, existing, saved, id)
      }
  }

  claim every message in result.messages {
    message.is_deferred
      == (message.is_waiting() and saved.messages.get(message.id)?.status == :deferred)
  }

  // A message starts out approved only if the saved file's current translation is for this very
  // wording, or the wording hasn't changed and the existing file has a text that's new. The
  // existing file may also have gone back from a text of its own to one that was saved for this
  // wording.
  claim every message in result.messages {
    if message.status is :approved {
      id = origin(old_sources, existing, saved, renames, message.id)
      known = saved_history(saved, id)
      text = message.history[message.history.size - 1].text
      (is_current_for(known, message.source) and known[known.size - 1].text == text)
        or (old_sources.get(id) == message.source
          and existing.get(id) == text
          and known.all(translation => translation.text != text))
        or (existing.get(id) == text
          and existing_may_pick(known, text)
          and is_current_for(known, message.source))
    }
  }

  var by_id = histories.load(old_sources, new_sources, existing, saved)
  var messages = List<Message>()
  for id, source in new_sources {
    var history: List<Translation> = by_id.get(id) else []
    if history.is_empty() and renames.get(id) is some(old_id) {
      history = by_id.get(old_id) else []
    }

    var message = Message.new(id, source, history)
    if saved.messages.get(id)?.status == :deferred { message.defer() }
    messages.push(message)
  }

  by_id.retain((id, history) => not new_sources.has(id) and not history.is_empty())
  Review { loaded: proof_only(messages), messages, retired: by_id, plurals: saved.plurals }
}

pub fn Review.approve(edit self, position: Size, text: Str) {
  require position < @messages.size
  claim fails == (refusal((old @messages)[position].source, text) is not none)
  claim if fails { identical(self, old self) }
  claim if succeeds {
    @messages[position].status is :approved
      and @messages[position].history.last()?.text == text
      and @messages[position].history.last()?.is_from_existing == false
  }

  claim @messages[position].follows((old @messages)[position])
  claim @is_one_decision_after(old self, position)

  var message = @messages[position]
  message.approve(text)
  @decide(position, message)
}

// Deferring approves nothing, and changes no translation.
pub fn Review.defer(edit self, position: Size) {
  require position < @messages.size
  spec before = (old @messages)[position]
  claim @messages[position].is_deferred == before.is_waiting()
  claim @messages[position].status == before.status
    and @messages[position].history == before.history
  claim @is_one_decision_after(old self, position)

  var message = @messages[position]
  message.defer()
  @decide(position, message)
}

// Only the message at `position` differs from `earlier`. If it does, that's the next thing to undo.
pub spec fn Review.is_one_decision_after(self, earlier: Review, position: Size) -> Bool {
  position < @messages.size
    and position < earlier.messages.size
    and @messages == earlier.messages.with_item_at(position, @messages[position])
    and if @messages[position] == earlier.messages[position] {
      @undo_stack == earlier.undo_stack
    } else {
      @undo_stack == earlier.undo_stack + [Undo { position, before: earlier.messages[position] }]
    }
}

fn Review.decide(edit self, position: Size, take message: Message) {
  proved require position < @messages.size and message.follows(@messages[position])

  if @messages[position] == message { return }
  @undo_stack.push(Undo { position, before: replace(edit @messages[position], message) })
  @revision += 1
}

// Takes back the latest decision, and returns the position of its message.
pub fn Review.undo(edit self) -> Size? {
  claim if (old @undo_stack).last() is some(latest) {
    result == latest.position
      and @messages == (old @messages).with_item_at(latest.position, latest.before)
      and @undo_stack + [latest] == old @undo_stack
  } else {
    result is none and identical(self, old self)
  }

  Undo { position, before } = try @undo_stack.pop()
  @messages[position] = before
  @revision += 1
  position
}

// Whether she has made a decision in this session, even one that she has since taken back.
pub fn Review.has_changed(self) -> Bool { @revision != 0 }

pub fn Review.messages_waiting(self) -> Size { @messages.count(message => message.is_waiting()) }

// A message that's waiting counts with all the words of its new wording.
pub fn Review.words_waiting(self) -> Int {
  claim result
    == @messages.sum(message => if message.status is :approved { 0 } else { message.word_count })

  @messages.sum(message => if message.is_waiting() { Int(message.word_count) } else { 0 })
}

pub fn Review.describe_waiting(self) -> Text {
  words = @words_waiting().with_noun("word", "words")
  "{words} waiting in {@messages_waiting().with_noun("message", "messages")}."
}

// Returns the translations that she has approved in this session, by their messages' ids.
pub fn Review.new_approvals(self) -> Map<Text, Translation> {
  var approvals = Map<Text, Translation>()
  for undo in @undo_stack {
    message = @messages[undo.position]
    if message.is_waiting() { continue }
    approvals[message.id] = message.history[message.history.size - 1]
  }

  approvals
}

// Returns the translations that are fit to ship.
pub fn Review.approved_catalog(self) -> Catalog {
  // Message's own claim says what being approved guarantees about that last translation.
  claim every id, text in result {
    any message in @messages {
      message.id == id and message.status is :approved and message.history.last()?.text == text
    }
  }

  claim every message in @messages { message.is_waiting() or result.has(message.id) }

  var approved = Catalog()
  for message in @messages {
    if message.is_waiting() { continue }
    approved[message.id] = message.history[message.history.size - 1].text
  }

  approved
}

pub fn Review.to_saved(self) -> Saved {
  claim result.words_waiting == @words_waiting() and result.plurals == @plurals

  // The file has each id's whole history, and nothing else.
  claim every message in @messages { result.messages.get(message.id) == Entry.of(message) }
  claim every id, translations in @retired {
    result.messages.get(id) == Entry { status: :removed, translations }
  }

  claim every id, _ in result.messages {
    @retired.has(id) or @messages.any(message => message.id == id)
  }

  var entries = Map.of(@messages, message => (message.id, Entry.of(message)))
  for id, translations in @retired { entries[id] = Entry { status: :removed, translations } }
  Saved { words_waiting: @words_waiting(), plurals: @plurals, messages: entries }
}

// What the next session makes of a saved review, whatever the three catalogs hold by then.
pub proof fn across_sessions(
  review: Review,
  old_sources: Catalog,
  new_sources: Catalog,
  existing: Catalog,
  renames: Renames,
) {
  // No translation is lost, even that of a message that comes or goes.
  claim if review.to_saved() returns file
      and Review.new(old_sources, new_sources, existing, file, renames) returns next {
    (every message in review.messages { next.has_all(message.id, message.history) })
      and (every id, history in review.retired { next.has_all(id, history) })
  }

  // An approval stands if the wording is the same, and she's asked again if it isn't. One exception
  // is a text that the message has never had, which the existing file gives for wording that hasn't
  // changed. The other is a change that the existing file takes back.
  claim if review.to_saved() returns file
      and Review.new(old_sources, new_sources, existing, file, renames) returns next {
    every before in review.messages {
      every after in next.messages {
        if after.id == before.id and before.status is :approved {
          ((after.status is :approved) == (after.source == before.source)
              and (after.is_waiting() or after.history.last() == before.history.last()))
            or (existing.get(after.id) is some(text)
              and old_sources.get(after.id) == after.source
              and before.history.all(known => known.text != text))
            or (existing.get(after.id) is some(text)
              and existing_may_pick(before.history, text)
              and after.history.last()?.source == before.source)
        }
      }
    }
  }

  // A text that the review already has never displaces a translation that she approved herself. But
  // if the existing file takes back a change of its own, the earlier text is the current one again.
  claim if review.to_saved() returns file
      and Review.new(old_sources, new_sources, existing, file, renames) returns next {
    every before in review.messages {
      every after in next.messages {
        if after.id == before.id
            and existing.get(after.id) is some(text)
            and before.history.any(known => known.text == text) {
          (existing_may_pick(before.history, text) or after.history == before.history)
            and if existing_may_pick(before.history, text) and text != "" {
              after.history.last()?.text == text
                and after.history.last()?.source == before.history.last()?.source
            }
        }
      }
    }
  }
}

// The existing file may make `text` current, since the current translation came from that file, and
// `text` was saved for the same wording. If it's another text, that takes a change back. If it's
// the current one, nothing changes.
spec fn existing_may_pick(history: [Translation], text: Str) -> Bool {
  history.last() is some(current)
    and current.is_from_existing
    and history.any(known => known.text == text and known.source == current.source)
}

spec fn Review.has_all(self, id: Str, translations: [Translation]) -> Bool {
  every translation in translations {
    (@retired.get(id) else []).has(translation)
      or @messages.any(message => message.id == id and message.history.has(translation))
  }
}
