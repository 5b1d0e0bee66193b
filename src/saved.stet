// The translation file that a review is saved in.
import json { Json }
import ./message { Message, Translation }
import ./plurals { Forms }

pub data Saved { words_waiting: Int, plurals: Forms? = none, messages: Map<Text, Entry> }

// `translations` has the oldest first, and ends with the current one.
pub data Entry { status: Progress, translations: List<Translation> }

// This is for whoever reads the file. Approval isn't read back from it, but is worked out again
// from the wording of each translation.
pub type Progress = approved | waiting | deferred | removed

pub Saved is Json { is_saved = true }

pub fn Saved.empty() -> Saved { Saved { words_waiting: 0, messages: Map() } }

pub fn Entry.of(message: Message) -> Entry {
  claim (result.status is :approved) == (message.status is :approved)
  claim (result.status is :deferred) == message.is_deferred and result.status is not :removed
  claim result.translations == message.history

  status: Progress = if message.is_deferred {
    :deferred
  } else if message.is_waiting() {
    :waiting
  } else {
    :approved
  }

  Entry { status, translations: message.history }
}

pub fn Saved.encode(self) -> Text { json.pretty(json.encode(self)) + "\n" }

pub fn decode(contents: [u8]) -> Saved { json.decode_saved<Saved>(contents) }

// What every version's saved review has. No export does, since it has no numbers.
data Outline is Json { words_waiting: Int, messages: AnyObject }
data AnyObject is Json {}

// This is true even of a review that `decode` refuses, such as one that a newer version saved.
pub fn is_review(contents: [u8]) -> Bool {
  _ = json.decode<Outline>(contents) catch _ { return false }
  true
}

pub proof fn reads_back(saved: Saved) { claim decode(saved.encode()) == saved }
