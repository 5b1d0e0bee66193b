// Finds the currency and the unit of a number, past any tags, marks and spaces around it.
import unicode

const sentence_marks = ascii_set(".,;:!?")
const capitals = ascii_set_where(byte => byte is 'A'..='Z')

// Returns the sign or currency that `text` ends with, or "" if it ends with anything else.
pub fn trailing_currency(text: Str) -> Text {
  plain = without_tags(text)
  word = unwrapped(unicode.words(unwrapped(plain)).last() else "")
  is_code = word.size == 3 and word.bytes.all(byte => byte is 'A'..='Z')
  if is_code or word.chars.any(is_currency) or word is "-" | "−" { word } else { "" }
}

// Returns the word that `text` starts with, past any tags and marks, or "" if the sentence ends
// first. So it can't see a unit that's only a mark or a tag.
pub fn leading_unit(text: Str) -> Text {
  plain = without_tags(text)
  unicode.trim_where(first_word(unwrapped(plain)), char => is_wrapping(char) or ends_sentence(char))
}

// Returns what `text` starts with, up to a space, with its marks and tags. Those that only close
// after it are left out, since they'd come later if the sentence went on. It can't see the unit in
// `</b> MB`, which `leading_unit` can.
pub fn leading_as_written(text: Str) -> Str {
  word = first_word(text)
  var rest = word
  loop {
    (kept, _) = unicode.split_suffix_where(rest, char => is_closing(char) or ends_sentence(char))
    if kept.ends_with(">") and kept.cut_last('<') is (before, some(tag)) and tag.starts_with("/") {
      rest = before
    } else {
      // A mark that stands alone may be the unit, as in 5’.
      return if kept.is_empty() { word } else { kept }
    }
  }
}

fn first_word(text: Str) -> Str {
  (unicode.words(text).first() else "").trim_chars(sentence_marks)
}

// Each text is what follows a number. Two or more capitals that touch the translation's make it a
// code, such as 2FA, unless the wording has the same ones, as "10 MB" has for "10MB".
pub fn shares_capitals(translation: Str, wording: Str) -> Bool {
  touching = leading_capitals(translation)
  touching.size < 2 or touching == leading_capitals(unicode.trim(wording))
}

fn leading_capitals(text: Str) -> Str { text[..text.bytes.skip(0, capitals)] }

fn is_currency(char: Char) -> Bool { unicode.category(char) is :currency_symbol }

fn unwrapped(text: Str) -> Str { unicode.trim_where(text, is_wrapping) }

fn is_wrapping(char: Char) -> Bool {
  char.is_space()
    or char == '+'
    or is_closing(char)
    or unicode.category(char) is :open_punctuation | :initial_punctuation
}

fn is_closing(char: Char) -> Bool {
  char is '*' | '_' | '~' | '`' | '"' | '\''
    or unicode.category(char) is :close_punctuation | :final_punctuation
}

fn ends_sentence(char: Char) -> Bool { u8.of(Int(char)) is some(byte) and sentence_marks.has(byte) }

fn without_tags(text: Str) -> Text {
  var plain = "", rest = text
  while rest.cut('<') is (before, some(tag)) and tag.cut('>') is (_, some(after)) {
    plain.add("{before} ")
    rest = after
  }

  plain + rest
}
