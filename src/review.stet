// All the messages of a release, and the translator's decisions about them.
import ./catalog { Catalog }
import ./message { Message, Translation, refusal }
import ./saved { Entry, Saved }

// The translations that each message has had, by its id. The last is the current one.
pub type Histories = Map<Text, List<Translation>>

// A message as it was before a decision.
type Undo { position: Size, before: Message }

pub type Review {
  pub readonly messages: List<Message>,
  pub readonly retired: Histories,  // for the messages that this release doesn't have
  undo_stack: List<Undo> = [],
  pub readonly revision: Int = 0,  // how many times it has changed
}

// `existing` has translations of `old_sources`, and `saved` is what earlier sessions left.
pub fn Review.new(
  old_sources: Catalog,
  new_sources: Catalog,
  existing: Catalog,
  saved: Saved = Saved.empty(),
) -> Review {
  var histories = Histories()
  for id, entry in saved.messages { histories[id] = entry.translations }
  for id, text in existing {
    source = old_sources.get(id)

    // Other tools write an empty text for a message that hasn't been translated.
    if text.is_empty() and source != "" { continue }
    add_existing(
      edit histories.get_or_insert(id, []),
      Translation { source, text },
      new_sources.get(id),
    )
  }

  var messages = List<Message>()
  for id, source in new_sources {
    var message = Message.new(id, source, histories.get(id) else [])
    if saved.messages.get(id)?.status == :deferred { message.defer() }
    messages.push(message)
  }

  histories.retain((id, history) => not new_sources.has(id) and not history.is_empty())
  Review { messages, retired: histories }
}

fn add_existing(edit history: List<Translation>, take existing: Translation, new_source: Str?) {
  // The saved file knows better which wording a text was for. Otherwise a translation that she
  // deferred in one release would pass for approved in the next, whose old source is that wording.
  if history.any(known => known.text == existing.text) { return }

  // A change to a translation of other wording doesn't displace what she approved for this one.
  if new_source is some(wording)
      and existing.source != wording
      and history.last()?.source == wording {
    history.insert(history.size - 1, existing)
  } else {
    history.push(existing)
  }
}

pub fn Review.approve(edit self, position: Size, text: Str) {
  require position < @messages.size
  claim fails == (refusal((old @messages)[position].source, text) is not none)
  claim if fails { identical(self, old self) }
  claim if succeeds {
    @messages[position].status is :approved and @messages[position].history.last()?.text == text
  }

  claim @messages.size == old @messages.size
  claim every other in 0..@messages.size {
    if other != position { @messages[other] == (old @messages)[other] }
  }

  before = @messages[position]
  @messages[position].approve(text)
  @remember(position, before)
}

pub fn Review.defer(edit self, position: Size) {
  require position < @messages.size

  before = @messages[position]
  @messages[position].defer()
  @remember(position, before)
}

fn Review.remember(edit self, position: Size, take before: Message) {
  if @messages[position] == before { return }
  @undo_stack.push(Undo { position, before })
  @revision += 1
}

// Takes back the latest decision, and returns the position of its message.
pub fn Review.undo(edit self) -> Size? {
  Undo { position, before } = try @undo_stack.pop()
  @messages[position] = before
  @revision += 1
  position
}

pub fn Review.messages_waiting(self) -> Size { @messages.count(message => message.is_waiting()) }

// A message that's waiting counts with all the words of its new wording.
pub fn Review.words_waiting(self) -> Int {
  claim result
    == @messages.sum(message => if message.status is :approved { 0 } else { message.word_count })

  @messages.sum(message => if message.is_waiting() { Int(message.word_count) } else { 0 })
}

pub fn Review.describe_waiting(self) -> Text {
  words = @words_waiting().with_noun("word", "words")
  "{words} waiting in {@messages_waiting().with_noun("message", "messages")}."
}

// Returns the translations that she has approved in this session, by their messages' ids.
pub fn Review.new_approvals(self) -> Map<Text, Translation> {
  var approvals = Map<Text, Translation>()
  for undo in @undo_stack {
    message = @messages[undo.position]
    if message.is_waiting() { continue }
    approvals[message.id] = message.history[message.history.size - 1]
  }

  approvals
}

// Returns the translations that are fit to ship.
pub fn Review.approved_catalog(self) -> Catalog {
  // Message's own claim says what being approved guarantees about that last translation.
  claim every id, text in result {
    any message in @messages {
      message.id == id and message.status is :approved and message.history.last()?.text == text
    }
  }

  claim every message in @messages { message.is_waiting() or result.has(message.id) }

  var approved = Catalog()
  for message in @messages {
    if message.is_waiting() { continue }
    approved[message.id] = message.history[message.history.size - 1].text
  }

  approved
}

pub fn Review.to_saved(self) -> Saved {
  claim result.words_waiting == @words_waiting()

  var entries = Map.of(@messages, message => (message.id, Entry.of(message)))
  for id, translations in @retired { entries[id] = Entry { status: :removed, translations } }
  Saved { words_waiting: @words_waiting(), messages: entries }
}
