// Carries a number that changed in the source over to a translation, where that's unambiguous.
import unicode
import ./placeholders
import ./words

// A number that changed, as the two wordings spell it.
pub data Change { from: Text, to: Text }

pub type Carry =
  | unchanged  // The two wordings have the same numbers.
  | carried(translation: Text, changes: List<Change>)
  | unclear  // They don't, and the translator has to see to it.

// In "1,250.5", the groups are 1, 250 and 5. Languages agree on those, but not on the separators.
type Number { start: Size, end: Size, spelling: Str, groups: List<Str>, separators: List<Str> }

const digits = ascii_set("0123456789")
const sentence_marks = ascii_set(".,;:!?")
const separating_marks = [".", ",", ":", "/", "'", "’"]
const separating_spaces = [" ", "\u{a0}", "\u{2009}", "\u{202f}"]

// `translation` is of the wording `before`. Either every changed number is carried, or none is.
pub fn carry(before: Str, after: Str, translation: Str) -> Carry {
  olds = find_numbers(before)
  news = find_numbers(after)
  if olds.size != news.size { return :unclear }
  if every index, from in olds { from.spelling == news[index].spelling } { return :unchanged }
  if setting(before, olds) != setting(after, news) { return :unclear }
  if exact_labels(before) != exact_labels(after) { return :unclear }

  translated = find_numbers(translation)
  var changes = List<Change>(), spellings: List<Text> = translated.map(number => number.spelling)
  for index, from in olds {
    to = news[index]
    if from.spelling == to.spelling { continue }
    if find_only(olds, from) is none { return :unclear }
    target = find_only(translated, from) else return :unclear
    spellings[target] = respell(from, to, translated[target]) else return :unclear
    changes.push(Change { from: from.spelling, to: to.spelling })
  }

  // A number that loses a separator may become a name, as in `{1 000}` and `{500}`.
  changed = with_spellings(translation, translated, spellings)
  if not placeholders.are_in_step(changed, translation) { return :unclear }
  :carried(changed, changes)
}

// A label such as `=5` is never carried, so the 5 in its arm mustn't change without it.
fn exact_labels(text: Str) -> List<Str> {
  if not text.has('=') { return [] }
  parts = placeholders.find_markup(text).filter(markup => markup.placeholder is none)
  parts.map(markup => text[markup.start..markup.end]).filter(part => part.has('='))
}

// Returns the text that says what the numbers mean: any sign or currency that touches the first,
// all that's between them, and the word after the last, which may be its unit. If two wordings
// agree on that, their numbers correspond in order.
fn setting(text: Str, numbers: [Number]) -> List<Str> {
  require not numbers.is_empty()

  (_, prefix) = unicode.split_suffix_where(text[..numbers[0].start], char => not char.is_space())
  var parts: List<Str> = [prefix]
  for index in 1..numbers.size {
    parts.push(text[numbers[index - 1].end..numbers[index].start])
  }

  rest = text[numbers[numbers.size - 1].end..]
  parts.push((unicode.words(rest).first() else "").trim_chars(sentence_marks))
  parts
}

// Returns the position of the number that has the digits of `wanted`, if there's just one.
fn find_only(numbers: [Number], wanted: Number) -> Size? {
  if numbers.count(number => number.groups == wanted.groups) != 1 { return none }
  numbers.find_where(number => number.groups == wanted.groups)
}

// Spells `to` in the way that the translation spelled `from`. Returns none if that would take a
// separator which the translation gives no example of.
fn respell(from: Number, to: Number, translated: Number) -> Text? {
  if not to.separators.is_empty() and to.separators != from.separators { return none }
  var spelling: Text = to.groups[0]
  for index, group in to.groups[1..] { spelling.add("{translated.separators[index]}{group}") }
  spelling
}

fn with_spellings(text: Str, numbers: [Number], spellings: [Text]) -> Text {
  var changed = "", at = 0
  for index, number in numbers {
    changed.add("{text[at..number.start]}{spellings[index]}")
    at = number.end
  }

  changed + text[at..]
}

// The digits in a placeholder, as in `{0}`, aren't numbers.
fn find_numbers(text: Str) -> List<Number> {
  var numbers = List<Number>()
  for stretch in words.prose(text) {
    prose_end = stretch.offset + stretch.text.size
    var at = stretch.offset
    while text.bytes[at..prose_end].find_in(digits) is some(distance) {
      number = read_number(text[..prose_end], at + distance)
      at = number.end
      numbers.push(number)
    }
  }

  numbers
}

fn read_number(text: Str, start: Size) -> Number {
  var groups = List<Str>(), separators = List<Str>(), at = start
  loop {
    end = text.bytes.skip(at, digits)
    groups.push(text[at..end])
    separator = leading_separator(text[end..])
      else return Number { start, end, spelling: text[start..end], groups, separators }

    separators.push(separator)
    at = end + separator.size
  }
}

// A mark continues a number if a digit follows it, and a space does if exactly three digits do.
fn leading_separator(rest: Str) -> Str? {
  separator = unicode.first_graphemes(rest, 1)
  digit_count = rest.bytes.skip(separator.size, digits) - separator.size
  if separating_marks.has(separator) and digit_count > 0 { return separator }
  if separating_spaces.has(separator) and digit_count == 3 { separator } else { none }
}
