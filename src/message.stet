// One message of the new release, and the rules for approving its translation.
import json { Json }
import ./choices
import ./invisible { is_blank }
import ./placeholders
import ./syntax
import ./words

// A translation, and the source wording that it was made for, if that's known.
pub data Translation {
  source: Text?,
  text: Text,
  // It's false for one that she approved herself, and for any that an earlier version saved, since
  // that may be hers too.
  is_from_existing: Bool = false,
}

pub Translation is Json {
  is_from_existing as "from_existing"
  omits_defaults = true
}

// Why a text can't be approved.
pub type Refusal =
  | blank
  | mismatch(placeholders.Mismatch)
  | lost_percent(placeholder: Text)
  | broken_choice(choices.Fault)

pub type Status =
  | approved
  | stale  // It was translated from other wording, or from wording that isn't known.
  | untranslated
  | faulty  // It was translated from this wording, but that translation can't be approved.

// `history` has every translation that the message has had. The last is its current one.
pub type Message {
  pub readonly id: Text,
  pub readonly source: Text,
  pub readonly word_count: Size,
  pub readonly history: List<Translation>,
  pub readonly status: Status,
  pub readonly is_deferred: Bool,
}
  // An approval holds only for this very wording, and only with the same placeholders. Nor is she
  // asked again about a translation that meets those conditions.
  claim (@status is :approved)
    == (is_current_for(@history, @source)
      and can_approve(@source, @history[@history.size - 1].text))
  claim (@status is :approved | :faulty) == is_current_for(@history, @source)
  claim not (@is_deferred and @status is :approved)
  claim @word_count == words.split(@source).size

// The last translation in `history` was made for `wording`.
pub spec fn is_current_for(history: [Translation], wording: Str) -> Bool {
  history.last() is some(current) and current.source == wording
}

pub spec fn can_approve(source: Str, text: Str) -> Bool {
  placeholders.are_same(source, text)
    and placeholders.keeps_percent_signs(source, text)
    and choices.can_fill(source, text)
    and (is_blank(source) or not is_blank(text))
}

// Returns none if `text` can be approved as the translation of `source`.
pub fn refusal(source: Str, text: Str) -> Refusal? {
  claim (result is none) == can_approve(source, text)

  // However broken the source is, there's something that she can approve.
  claim if text == source { result is none }

  // This one doesn't depend on what the scanner finds.
  claim if syntax.is_flat(source) and syntax.is_flat(text) {
    (result is none)
      == (syntax.has_all_of(text, source)
        and syntax.has_all_of(source, text)
        and syntax.keeps_percent_signs(source, text)
        and (is_blank(source) or not is_blank(text)))
  }

  if is_blank(text) and not is_blank(source) { return :blank }
  if placeholders.compare(source, text) is some(mismatch) { return :mismatch(mismatch) }
  if placeholders.find_lost_percent(source, text) is some(name) { return :lost_percent(name) }
  :broken_choice(try choices.find_fault(source, text))
}

fn status_of(source: Str, history: [Translation]) -> Status {
  current = history.last() else return :untranslated
  if current.source != source { return :stale }
  if refusal(source, current.text) is none { :approved } else { :faulty }
}

pub fn Message.new(id: Str, source: Str, take history: List<Translation>) -> Message {
  claim result.id == id and result.source == source and result.history == history
  claim not result.is_deferred

  status = status_of(source, history)
  word_count = words.split(source).size
  Message { id, source, word_count, history, status, is_deferred: false }
}

pub fn Message.is_waiting(self) -> Bool { @status is not :approved }

// This is the same message as `earlier`, with the same wording. Its history has only been added to,
// and only with translations of that wording.
pub spec fn Message.follows(self, earlier: Message) -> Bool {
  @id == earlier.id
    and @source == earlier.source
    and earlier.history.is_prefix_of(@history)
    and every at in earlier.history.size..@history.size { @history[at].source == @source }
}

// Makes `text` her own translation of the present wording, even if it came from the existing file.
pub fn Message.approve(edit self, text: Str) {
  claim fails == (refusal(@source, text) is not none)
  claim if fails { identical(self, old self) }
  claim if succeeds { @status is :approved and @history.last()?.text == text }
  claim if succeeds { @history.last()?.is_from_existing == false }

  // It's still the message that she saw, and no earlier translation is lost.
  claim @follows(old self)
  claim every earlier in old @history { @history.has(earlier) }

  if refusal(@source, text) is some(reason) { fail reason }
  translation = Translation { source: @source, text }
  if @history.last() != translation { @history.push(translation) }
  @status = :approved
  @is_deferred = false
}

// Marks a message that's waiting as one to come back to.
pub fn Message.defer(edit self) {
  claim identical(self, Message { ..old self, is_deferred: (old self).is_waiting() })

  @is_deferred = @is_waiting()
}
