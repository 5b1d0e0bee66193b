// All the messages of a release, and the translator's decisions about them.
import ./catalog { Catalog }
import ./message { Message, Translation }

// The translations that each message has had, by its id. The last is the current one.
pub type Histories = Map<Text, List<Translation>>

// A message as it was before a decision.
type Undo { position: Size, before: Message }

pub type Review {
  pub readonly messages: List<Message>,
  pub readonly retired: Histories,  // for the messages that this release doesn't have
  undo_stack: List<Undo> = [],
}

// `existing` has translations of `old_sources`.
pub fn Review.new(old_sources: Catalog, new_sources: Catalog, existing: Catalog) -> Review {
  var histories = Histories()
  for id, text in existing {
    source = old_sources.get(id)

    // Other tools write an empty text for a message that hasn't been translated.
    if text.is_empty() and source != "" { continue }
    histories[id] = [Translation { source, text }]
  }

  var messages = List<Message>()
  for id, source in new_sources {
    messages.push(Message.new(id, source, histories.get(id) else []))
  }

  histories.retain((id, _) => not new_sources.has(id))
  Review { messages, retired: histories }
}

pub fn Review.approve(edit self, position: Size, text: Str) {
  require position < @messages.size
  claim if fails { identical(self, old self) }
  claim @messages.size == old @messages.size
  claim every other in 0..@messages.size {
    if other != position { @messages[other] == (old @messages)[other] }
  }

  before = @messages[position]
  @messages[position].approve(text)
  @remember(position, before)
}

pub fn Review.defer(edit self, position: Size) {
  require position < @messages.size

  before = @messages[position]
  @messages[position].defer()
  @remember(position, before)
}

fn Review.remember(edit self, position: Size, take before: Message) {
  if @messages[position] != before { @undo_stack.push(Undo { position, before }) }
}

// Takes back the latest decision, and returns the position of its message.
pub fn Review.undo(edit self) -> Size? {
  Undo { position, before } = try @undo_stack.pop()
  @messages[position] = before
  position
}

pub fn Review.messages_waiting(self) -> Size { @messages.count(message => message.is_waiting()) }

// A message that's waiting counts with all the words of its new wording.
pub fn Review.words_waiting(self) -> Int {
  claim result
    == @messages.sum(message => if message.status is :approved { 0 } else { message.word_count })

  @messages.sum(message => if message.is_waiting() { Int(message.word_count) } else { 0 })
}
