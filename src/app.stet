// The state of the interface, and what the translator can do to it. This module doesn't draw.
import ./catalog { Hints }
import ./memory { Memory }
import ./message { Message, Refusal }
import ./placeholders { Mismatch }
import ./review { Review }
import ./suggestions { Suggestion }

// The outcome of her last action.
pub type Notice = done(Text) | saved(Text) | problem(Text)

pub type App {
  pub readonly review: Review,
  pub readonly hints: Hints,
  memory: Memory,
  // The positions of the review's messages, in the order that they're listed. It's fixed at the
  // start, so that rows don't move while she works.
  queue: List<Size>,
  pub readonly selected: Size = 0,  // a row of the queue
  pub readonly suggestions: List<Suggestion> = [],  // for the selected message
  pub draft: Text? = none,  // the selected message's translation, while it's being edited
  pub notice: Notice? = none,
  pub save_problem: Text? = none,  // It stays on the screen until a save succeeds.
}
  claim @memory.is_for(@review)

  // The suggestions on the screen are never those of another message, or from before a decision.
  claim every method {
    if are_fresh(old @suggestions, old @memory, old @review, (old @queue).get(old @selected)) {
      are_fresh(@suggestions, @memory, @review, @queue.get(@selected))
    }
  }

  // Apart from an undo, only the message on the screen ever changes.
  claim every method except [undo] {
    @review.messages.size == (old @review).messages.size
      and every position, message in @review.messages {
        (old @queue).get(old @selected) == position or message == (old @review).messages[position]
      }
  }

spec fn are_fresh(shown: [Suggestion], memory: Memory, review: Review, selected: Size?) -> Bool {
  if selected is some(position) {
    position < review.messages.size
      and memory.is_for(review)
      and shown == memory.suggest(review, position)
  }
}

spec fn App.has_fresh_suggestions(self) -> Bool {
  are_fresh(@suggestions, @memory, @review, @queue.get(@selected))
}

pub fn App.new(take review: Review, take hints: Hints = Hints()) -> App {
  claim identical(result.review, review) and result.has_fresh_suggestions()

  // The queue lists every message once.
  claim result.queue.size == review.messages.size
  claim every position in 0..review.messages.size { result.queue.has(position) }

  var queue: List<Size> = List.filled_by(review.messages.size, position => position)
  queue.sort_by_int(position => urgency(review.messages[position]))
  var app = App { memory: Memory.new(review), review, hints, queue }
  if app.row_count() > 0 { app.go_to(0) }
  app
}

// Lower comes sooner.
fn urgency(message: Message) -> Int {
  if message.is_deferred { 1 } else if message.is_waiting() { 0 } else { 2 }
}

pub fn App.row_count(self) -> Size { @queue.size }

pub fn App.message_at(self, row: Size) -> read Message { @review.messages[@queue[row]] }

pub fn App.current(self) -> read Message { @message_at(@selected) }

// A draft belongs to the selected message, so the selection stays put while there is one.
pub fn App.select(edit self, row: Size) {
  require row < @queue.size

  if row != @selected and @draft is none { @go_to(row) }
}

fn App.go_to(edit self, row: Size) {
  claim @has_fresh_suggestions()

  // A draft is never taken along to another message.
  claim @selected == row and @draft is none

  @selected = row
  @draft = none
  @suggestions = @memory.suggest(@review, @queue[row])
  @notice = none
}

// Approves her existing translation as it is.
pub fn App.keep(edit self) {
  if @current().history.last() is some(translation) {
    @approve(translation.text)
  } else {
    @notice = :problem("There's no translation to keep. Press e to write one.")
  }
}

pub fn App.start_editing(edit self) {
  @draft = @current().history.last()?.text else ""
  @notice = none
}

// A borrowed translation is only a draft, since it was made for another message or wording.
pub fn App.borrow(edit self, rank: Size) {
  @draft = @suggestions[rank].text
  @notice = none
}

pub fn App.cancel_editing(edit self) {
  @draft = none
  @notice = none
}

// A draft that's refused stays open, to be corrected.
pub fn App.approve_draft(edit self) {
  if @draft is some(text) { @approve(text) }
}

fn App.approve(edit self, text: Str) {
  @review.approve(@queue[@selected], text) catch reason {
    @notice = :problem("Not approved. {explain(reason)}")
    return
  }

  @move_on("Approved")
}

pub fn explain(reason: Refusal) -> Text {
  match reason {
    :blank => "The translation is blank."
    :mismatch(mismatch) => explain_mismatch(mismatch)
    :lost_percent(placeholder) => "Write %{placeholder} each time, as the source does."
    :broken_choice(:no_other(choice)) => "The {choice} needs an “other” arm."
    :broken_choice(:wrong_label(choice, label)) => {
      "The {choice} has a wrong label, “{label}”. Start each arm with zero, one, two, few, many, "
        + "other, or = and a number."
    }
    :broken_choice(:quote) => `A ' just before {, } or # starts a quote. Write ’ or '' instead.`
  }
}

fn explain_mismatch(mismatch: Mismatch) -> Text {
  var sentences = List<Text>()
  if not mismatch.missing.is_empty() { sentences.push("Missing: {mismatch.missing.join(", ")}.") }
  if not mismatch.unknown.is_empty() {
    sentences.push("Not in the source: {mismatch.unknown.join(", ")}.")
  }

  sentences.join(" ")
}

pub fn App.defer(edit self) {
  if not @current().is_waiting() {
    @notice = :problem("This one is approved already.")
    return
  }

  @review.defer(@queue[@selected])
  @move_on("Deferred")
}

// Reports a decision, and selects the next of the most urgent messages, going round at the end.
fn App.move_on(edit self, verb: Str) {
  claim @has_fresh_suggestions() and identical(@review, old @review)

  report = "{verb} {@current().id}."
  rows = List.filled_by(@queue.size, step => (@selected + 1 + step) % @queue.size)
  waiting = rows.filter(row => @message_at(row).is_waiting())
  @go_to(waiting.min_by(row => urgency(@message_at(row))) else @selected)
  if waiting.is_empty() {
    @notice = :done("{report} Nothing is waiting.")
  } else if @current().is_deferred {
    @notice = :done("{report} Only deferred messages are left.")
  } else {
    @notice = :done(report)
  }
}

pub fn App.undo(edit self) {
  position = @review.undo() else {
    @notice = :problem("There's nothing to undo.")
    return
  }

  @go_to(@queue.find(position) else panic("every message is in the queue"))
  @notice = :done("Took back the decision on {@current().id}.")
}
