// Carries a number that changed in the source over to a translation, where that's unambiguous.
import unicode
import ./placeholders
import ./scanner
import ./units
import ./words

// A number that changed, as the two wordings spell it.
pub data Change { from: Text, to: Text }

pub type Carry =
  | unchanged  // The two wordings have the same numbers.
  | carried(translation: Text, changes: List<Change>)
  | unclear  // They don't, and the translator has to see to it.

// In "1,250.5", the groups are 1, 250 and 5. Languages agree on those, but not on the separators.
type Number { start: Size, end: Size, spelling: Str, groups: List<Str>, separators: List<Str> }

// A wording or a translation, with its numbers. `other_digits` has its digits of other scripts.
type Passage { text: Str, numbers: List<Number>, other_digits: Text }

// What digits are there for, as in "2 files", "MP3" and "%2$s".
type Role = amount | in_name | in_printf

const digits = ascii_set("0123456789")
const printf_lead_in = ascii_set("0123456789$.+-#")  // between the % and the 5 of %1$-5d
const separating_marks = [".", ",", ":", "/", "'", "’"]
const separating_spaces = [" ", "\u{a0}", "\u{2009}", "\u{202f}"]

// `translation` is of the wording `before`. Either every changed number is carried, or none is.
// `correspond`, `find_counterpart` and `respell` each look for one kind of doubt.
pub fn carry(before: Str, after: Str, translation: Str) -> Carry {
  spec was = find_numbers(before)
  spec now = find_numbers(after)
  spec in_translation = find_numbers(translation)
  claim (result is :unchanged)
    == (was.size == now.size
      and every index in 0..was.size { was[index].spelling == now[index].spelling })

  // There's no doubt which number is which.
  claim if result is :carried(..) {
    was.size == now.size and every index, from in was {
      from.spelling == now[index].spelling or (is_only(was, from) and is_only(in_translation, from))
    }
  }

  claim if result is :carried(..) {
    was.size > 0 and now.size > 0 and setting(before, was) == setting(after, now)
  }

  // All the changed numbers are carried, and every other byte stays.
  claim if result is :carried(changed, _) {
    any spellings: List<Text> {
      is_respelled(changed, translation, in_translation, spellings)
        and are_carried(spellings, in_translation, was, now, was.size)
    }
  }

  // `carry` checks this one itself, and gives up if it doesn't hold.
  claim if result is :carried(changed, _) {
    every name: Text {
      scanner.names(changed).has(name) == scanner.names(translation).has(name)
    }
  }

  olds = find_numbers(before)
  news = find_numbers(after)
  if olds.size != news.size { return :unclear }
  if every index, from in olds { from.spelling == news[index].spelling } { return :unchanged }

  (earlier, present) = (Passage.new(before, olds), Passage.new(after, news))
  if not correspond(earlier, present) { return :unclear }

  translated = Passage.new(translation, find_numbers(translation))
  var changes = List<Change>()
  var spellings: List<Text> = translated.numbers.map(number => number.spelling)
  for index, from in earlier.numbers {
    invariant are_carried(spellings, in_translation, was, now, index)

    to = present.numbers[index]
    if from.spelling == to.spelling { continue }
    target = find_counterpart(from, earlier, translated) else return :unclear
    spellings[target] = respell(from, to, translated.numbers[target]) else return :unclear
    changes.push(Change { from: from.spelling, to: to.spelling })
  }

  // A number that loses a separator may become a name, as in `{1 000}` and `{500}`.
  changed = with_spellings(translation, translated.numbers, spellings)
  if not placeholders.are_in_step(changed, translation) { return :unclear }
  :carried(changed, changes)
}

fn Passage.new(text: Str, take numbers: List<Number>) -> Passage {
  Passage { text, numbers, other_digits: other_digits(text) }
}

// Returns the digits of other scripts that `text` has, written as 0 to 9.
fn other_digits(text: Str) -> Text {
  var found = ""
  for char in text.chars {
    if char > '9' and unicode.digit_value(char) is some(value) { found.add_int(value) }
  }

  found
}

// The first doubt is whether the two wordings use their numbers in the same way.

// Whether each number of one wording means what the other's at the same index does. A number in
// another script is never carried, so it mustn't have changed.
fn correspond(earlier: Passage, present: Passage) -> Bool {
  setting(earlier.text, earlier.numbers) == setting(present.text, present.numbers)
    and exact_labels(earlier.text) == exact_labels(present.text)
    and earlier.other_digits == present.other_digits
}

// The text that says what a wording's numbers mean. The word after the last is read in two ways,
// since each misses a change that the other sees.
data Setting {
  prefix: Str,  // whatever touches the first number
  currency: Text,  // its sign or currency, even if that stands apart
  between: List<Str>,  // all that's between each number and the next
  unit: Text,  // past any tags and marks, so that `<b>5</b> MB` differs from `<b>5</b> GB`
  unit_as_written: Str,  // with its marks, which may be the unit, so that 5’ differs from 5”
}

fn setting(text: Str, numbers: [Number]) -> Setting {
  from text
  require not numbers.is_empty()

  lead = text[..numbers[0].start]
  rest = text[numbers[numbers.size - 1].end..]
  (_, prefix) = unicode.split_suffix_where(lead, char => not char.is_space())
  Setting {
    prefix,
    currency: units.trailing_currency(lead),
    between: List.filled_by(numbers.size - 1, at => text[numbers[at].end..numbers[at + 1].start]),
    unit: units.leading_unit(rest),
    unit_as_written: units.leading_as_written(rest),
  }
}

// A label such as `=5` is never carried, so the 5 in its arm mustn't change without it.
fn exact_labels(text: Str) -> List<Str> {
  if not text.has('=') { return [] }
  parts = scanner.find_markup(text).filter(markup => markup.placeholder is none)
  parts.map(markup => text[markup.start..markup.end]).filter(part => part.has('='))
}

// The second is which number of the translation stands for one that changed.

// Returns where the translation has this number of the wording, or none if there's any doubt.
fn find_counterpart(number: Number, wording: Passage, translation: Passage) -> Size? {
  // The same digits mustn't appear twice in either text, even in another script.
  if find_only(wording.numbers, number) is none { return none }
  position = try find_only(translation.numbers, number)
  plain = number.groups.join("")
  if wording.other_digits.contains(plain) or translation.other_digits.contains(plain) {
    return none
  }

  // Digits that are part of a code, such as MP3 or 2FA, may only look like the number.
  found = translation.numbers[position]
  is_used_alike = role(translation.text, found) == role(wording.text, number)
    and units.shares_capitals(translation.text[found.end..], wording.text[number.end..])
  if is_used_alike { position } else { none }
}

// Returns the position of the number that has the digits of `wanted`, if there's just one.
fn find_only(numbers: [Number], wanted: Number) -> Size? {
  claim (result is not none) == is_only(numbers, wanted)
  claim if result is some(only) {
    only < numbers.size
      and every at, number in numbers { (number.groups == wanted.groups) == (at == only) }
  }

  if numbers.count(number => number.groups == wanted.groups) != 1 { return none }
  numbers.find_where(number => number.groups == wanted.groups)
}

fn role(text: Str, number: Number) -> Role {
  lead = text[..number.start]
  if lead.bytes.last() is some(byte) and byte.is_letter() { return :in_name }
  is_printf = lead.trim_chars(printf_lead_in).ends_with("%")
    and text.get(number.end) is some(next)
    and (next.is_letter() or next == '$')
  if is_printf { :in_printf } else { :amount }
}

// The third is how the translation would spell the new number.

// Spells `to` in the way that the translation spelled `from`. Returns none if that gives no example
// of a separator, or of the order of a date.
fn respell(from: Number, to: Number, translated: Number) -> Text? {
  claim if result is some(spelling) { is_spelled(spelling, to.groups, translated.separators) }

  if not to.separators.is_empty() and to.separators != from.separators { return none }
  if from.may_be_date() and not keeps_equal_groups(from, to) { return none }
  var spelling: Text = to.groups[0]
  for index, group in to.groups[1..] { spelling.add("{translated.separators[index]}{group}") }
  spelling
}

fn Number.may_be_date(self) -> Bool {
  @separators.has("/") or (@separators == [".", "."] and @groups[1].size <= 2)
}

// A translation of 1/1 doesn't show whether she puts the day or the month first. That doesn't
// matter as long as they stay equal.
fn keeps_equal_groups(from: Number, to: Number) -> Bool {
  every at, group in from.groups {
    every other in 0..at {
      from.groups[other] != group or to.groups.get(other) == to.groups.get(at)
    }
  }
}

// Rewriting a text, and reading its numbers.

fn with_spellings(text: Str, numbers: [Number], spellings: [Text]) -> Text {
  proved require are_in_order(numbers, text.size) and spellings.size == numbers.size
  claim is_respelled(result, text, numbers, spellings)

  var changed = "", at = 0
  for index, number in numbers {
    invariant at == if index == 0 { 0 } else { numbers[index - 1].end }

    changed.add("{text[at..number.start]}{spellings[index]}")
    at = number.end
  }

  changed + text[at..]
}

// The digits in a placeholder, as in `{0}`, aren't numbers.
fn find_numbers(text: Str) -> List<Number> {
  claim are_in_order(result, text.size) and result.all(number => number.is_in(text))

  // They're all in the prose, and they have all of its digits.
  spec stretches = words.prose(text)
  claim every number in result {
    stretches.any(
      stretch => stretch.offset <= number.start and number.end <= stretch.offset + stretch.text.size
    )
  }

  claim every stretch in stretches {
    have_digits(result, text, stretch.offset, stretch.offset + stretch.text.size)
  }

  var numbers = List<Number>()
  for stretch in words.prose(text) {
    prose_end = stretch.offset + stretch.text.size
    var at = stretch.offset
    while text.bytes[at..prose_end].find_in(digits) is some(distance) {
      invariant stretch.offset <= at <= prose_end and are_in_order(numbers, at)
      invariant numbers.all(number => number.is_in(text))

      number = read_number(text[..prose_end], at + distance)
      at = number.end
      numbers.push(number)
    }
  }

  numbers
}

fn read_number(text: Str, start: Size) -> Number {
  proved require start < text.size and digits.has(text[start])
  claim result.start == start and result.is_in(text)

  var groups = List<Str>(), separators = List<Str>(), at = start
  loop {
    invariant start <= at < text.size and digits.has(text[at]) and groups.size == separators.size
    invariant groups.all(group => group.size > 0 and group.bytes.all(byte => byte is '0'..='9'))
    invariant if groups.is_empty() {
      at == start
    } else {
      text.bytes[start..at] == joined(groups, separators, groups.size) + separators[groups.size - 1]
    }

    end = text.bytes.skip(at, digits)
    if not groups.is_empty() {
      proof joined_ignores_the_rest(groups, separators, [text[at..end]], [], groups.size)
    }

    groups.push(text[at..end])
    separator = leading_separator(text[end..])
      else return Number { start, end, spelling: text[start..end], groups, separators }

    // A separator that no group follows yet doesn't change what's been joined.
    proof joined_ignores_the_rest(groups, separators, [], [separator], groups.size)
    separators.push(separator)
    at = end + separator.size
  }
}

// A mark continues a number if a digit follows it, and a space does if exactly three digits do.
fn leading_separator(rest: Str) -> Str? {
  claim if result is some(mark) {
    (separating_marks.has(mark) or separating_spaces.has(mark))
      and mark.size < rest.size
      and mark == rest.bytes[..mark.size]
      and digits.has(rest[mark.size])
  }

  separator = unicode.first_graphemes(rest, 1)
  digit_count = rest.bytes.skip(separator.size, digits) - separator.size
  if separating_marks.has(separator) and digit_count > 0 { return separator }
  if separating_spaces.has(separator) and digit_count == 3 { separator } else { none }
}

// The rest of this file defines the terms that the claims use.

// The first `count` groups, with a separator between each and the next.
spec fn joined(groups: [Str], separators: [Str], count: Int) -> [u8] {
  require 1 <= count <= groups.size and count <= separators.size + 1

  if count == 1 { return groups[0] }
  joined(groups, separators, count - 1) + separators[count - 2] + groups[count - 1]
}

proof fn joined_ignores_the_rest(
  groups: [Str],
  separators: [Str],
  more_groups: [Str],
  more_separators: [Str],
  count: Int,
) {
  require 1 <= count <= groups.size and count <= separators.size + 1
  claim joined(groups + more_groups, separators + more_separators, count)
    == joined(groups, separators, count)
}

spec fn is_spelled(spelling: [u8], groups: [Str], separators: [Str]) -> Bool {
  1 <= groups.size <= separators.size + 1 and spelling == joined(groups, separators, groups.size)
}

// `text` has this number where it says, and it's made only of digits and separators.
spec fn Number.is_in(self, text: [u8]) -> Bool {
  @start < @end <= text.size
    and @spelling == text[@start..@end]
    and @groups.size == @separators.size + 1
    and is_spelled(@spelling, @groups, @separators)
    and @groups.all(group => group.size > 0 and group.bytes.all(byte => byte is '0'..='9'))
    and @separators.all(mark => separating_marks.has(mark) or separating_spaces.has(mark))
}

// `changed` is `text`, with each of its numbers replaced by the spelling at the same index.
spec fn is_respelled(changed: [u8], text: [u8], numbers: [Number], spellings: [Text]) -> Bool {
  spellings.size == numbers.size
    and are_in_order(numbers, text.size)
    and changed
      == respelled(text, numbers, spellings, numbers.size) + text[numbers.last()?.end else 0..]
}

// The same, as far as the end of the first `count` numbers.
spec fn respelled(text: [u8], numbers: [Number], spellings: [Text], count: Int) -> [u8] {
  require 0 <= count <= numbers.size
    and count <= spellings.size
    and are_in_order(numbers, text.size)

  if count == 0 { return [] }
  start = if count == 1 { 0 } else { numbers[count - 2].end }
  respelled(text, numbers, spellings, count - 1)
    + text[start..numbers[count - 1].start]
    + spellings[count - 1]
}

spec fn are_in_order(numbers: [Number], end: Int) -> Bool {
  every at, number in numbers {
    number.start < number.end <= end
      and every earlier in 0..at { numbers[earlier].end <= number.start }
  }
}

// Each digit of `text` in `from..to` is part of one of the numbers.
spec fn have_digits(numbers: [Number], text: [u8], from: Int, to: Int) -> Bool {
  every at in 0..text.size {
    if from <= at < to and text[at] is '0'..='9' {
      numbers.any(number => number.start <= at < number.end)
    }
  }
}

spec fn is_only(numbers: [Number], wanted: Number) -> Bool {
  numbers.count(number => number.groups == wanted.groups) == 1
}

// Of the first `count` numbers of the wordings, one that changed gives its new digits to the
// translation's number that had its old ones. Every other number is spelled as it was.
spec fn are_carried(
  spellings: [Text],
  translated: [Number],
  olds: [Number],
  news: [Number],
  count: Int,
) -> Bool {
  spellings.size == translated.size
    and count <= olds.size == news.size
    and every target, number in translated {
      (spellings[target] == number.spelling or any index in 0..count {
        olds[index].spelling != news[index].spelling and olds[index].groups == number.groups
      })
        and every index in 0..count {
          if olds[index].spelling != news[index].spelling and olds[index].groups == number.groups {
            is_spelled(spellings[target], news[index].groups, number.separators)
          }
        }
    }
}
