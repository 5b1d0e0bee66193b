// Splits a message into the words that a translator has to translate.
import unicode
import ./scanner

// A stretch of a message between its placeholders, and the byte at which that starts.
pub data Prose { offset: Size, text: Str }

pub fn prose(message: Str) -> List<Prose> {
  // The stretches are just the gaps before, between and after the markup.
  spec found = scanner.find_markup(message)
  claim result.size == found.size + 1
  claim every index, stretch in result { is_gap(stretch, message, found, index) }

  var stretches = List<Prose>(), at = 0
  for index, markup in scanner.find_markup(message) {
    invariant stretches.size == index and at == if index == 0 { 0 } else { found[index - 1].end }

    stretches.push(Prose { offset: at, text: message[at..markup.start] })
    at = markup.end
  }

  stretches.push(Prose { offset: at, text: message[at..] })
  stretches
}

pub spec fn is_gap(stretch: Prose, message: [u8], found: [scanner.Markup], index: Int) -> Bool {
  start = found.get(index - 1)?.end else 0
  end = found.get(index)?.start else message.size
  start <= end <= message.size and stretch.offset == start and stretch.text == message[start..end]
}

// A number is a word, but placeholders and punctuation aren't.
pub fn split(message: Str) -> List<Str> {
  var found = List<Str>()
  for stretch in prose(message) {
    var rest = stretch.text
    while not rest.is_empty() {
      (_, from_word) = unicode.split_prefix_where(rest, char => not is_word_char(char))
      size = word_size(from_word)
      if size > 0 { found.push(from_word[..size]) }
      rest = from_word[size..]
    }
  }

  found
}

// Returns the size in bytes of the word that `text` starts with.
fn word_size(text: Str) -> Size {
  var size: Size = 0, previous = ""[..]
  for grapheme in unicode.graphemes(text) {
    char = first_char(grapheme) else panic("a grapheme isn't empty")
    if stands_alone(char) {
      return if size == 0 { grapheme.size } else { size }
    }

    next = first_char(text[size + grapheme.size..])
    if not is_word_char(char) and not joins(previous, char, next) { break }
    size += grapheme.size
    previous = grapheme
  }

  size
}

fn first_char(text: Str) -> Char? { text.bytes.decode_char(0)?.0 }

fn is_word_char(char: Char) -> Bool { unicode.is_letter(char) or unicode.is_digit(char) }

// Chinese and Japanese have no spaces, and translators count them by the character. The long-vowel
// marks belong to no one script.
fn stands_alone(char: Char) -> Bool {
  unicode.script(char) is :han | :hiragana | :katakana or char is 'ー' | 'ｰ'
}

// Whether `mark` is inside a word, as in "don't" and "1,000.50".
fn joins(previous: Str, mark: Char, next: Char?) -> Bool {
  after = next else return false
  match mark {
    '\'' | '’' => is_word_char(after)
    '.' | ',' => after.is_digit() and first_char(previous) is some(before) and before.is_digit()
    else => false
  }
}

expect split("Don't pay 1,000.50 — yet!") == ["Don't", "pay", "1,000.50", "yet"]
expect split(`Hi {name}, %(n)d left`) == ["Hi", "left"]
expect split(`{n, plural, one {# new file} other {# files}}`) == ["new", "file", "files"]
expect split("").is_empty()

expect split("cafe\u{301} 'quoted' end.Next हिन्दी")
  == ["cafe\u{301}", "quoted", "end", "Next", "हिन्दी"]

expect split("最大5件のPDF") == ["最", "大", "5", "件", "の", "PDF"]

test "any text can be split, and no word is empty" (text: Text) {
  expect split(text).all(word => not word.is_empty())
}
