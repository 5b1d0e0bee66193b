// The state of the interface, and what the translator can do to it. This module doesn't draw.
import ./message { Message }
import ./review { Review }

pub type App {
  pub readonly review: Review,
  // The positions of the review's messages, in the order that they're listed. It's fixed at the
  // start, so that rows don't move while she works.
  queue: List<Size>,
  pub readonly selected: Size = 0,  // a row of the queue
}

pub fn App.new(take review: Review) -> App {
  var queue: List<Size> = List.filled_by(review.messages.size, position => position)
  queue.sort_by_int(position => urgency(review.messages[position]))
  App { review, queue }
}

// Lower comes sooner.
fn urgency(message: Message) -> Int {
  if message.is_deferred { 1 } else if message.is_waiting() { 0 } else { 2 }
}

pub fn App.row_count(self) -> Size { @queue.size }

pub fn App.message_at(self, row: Size) -> read Message { @review.messages[@queue[row]] }

pub fn App.current(self) -> read Message { @message_at(@selected) }

pub fn App.select(edit self, row: Size) {
  require row < @queue.size

  @selected = row
}
