// Splits a message into the words that a translator has to translate.
import extra/ucd/breaks
import ./placeholders

// A stretch of a message between its placeholders, and the byte at which that starts.
pub data Prose { offset: Size, text: Str }

pub fn prose(message: Str) -> List<Prose> {
  var stretches = List<Prose>(), at = 0
  for markup in placeholders.find_markup(message) {
    stretches.push(Prose { offset: at, text: message[at..markup.start] })
    at = markup.end
  }

  stretches.push(Prose { offset: at, text: message[at..] })
  stretches
}

// A number is a word, but placeholders and punctuation aren't.
pub fn split(message: Str) -> List<Str> {
  var found = List<Str>()
  for stretch in prose(message) {
    for word in breaks.words(stretch.text) { found.push(word.text) }
  }

  found
}

expect split("Don't pay 1,000.50 — yet!") == ["Don't", "pay", "1,000.50", "yet"]
expect split(`Hi {name}, %(n)d left`) == ["Hi", "left"]
expect split(`{n, plural, one {# new file} other {# files}}`) == ["new", "file", "files"]
expect split("").is_empty()
