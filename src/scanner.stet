// Finds the named placeholders and the choices in a text.
import ./syntax { is_flat, placeholder_at }

// A range of bytes that the application reads, and its user doesn't. `placeholder` is the slot that
// it stands for, spelled without its format or spaces. Where a placeholder has others inside it, as
// `{n, plural, one {# file} other {{n} files}}` and `{total:{width}}` do, it's none for every part
// but the closing brace. `is_after_percent` is true if that placeholder is opened as `%{name}` is.
//
// A malformed format's placeholder is spelled as in "malformed {n}". So it matches only the same
// fault, and a refusal can show it as it is.
pub data Markup {
  start: Size,
  end: Size,
  placeholder: Text? = none,
  is_after_percent: Bool = false,
}

// `heads` has the text before each arm, which is its label and any offset, and `ending` has the
// text after the last.
pub data Choice { name: SignedName, kind: Str, heads: List<Str> = [], ending: Str = "" }

// A choice, or a format with placeholders inside, whose closing brace hasn't been reached. A format
// is malformed if it has a `{` that starts no placeholder.
pub type Open {
  placeholder: Text,
  is_after_percent: Bool,
  place: Place,
  is_malformed: Bool = false,
}

// `choice` is a position in the scan's `choices`.
type Place = between_arms(choice: Size) | in_arm(choice: Size) | in_format

// `sign` is the `$` of `{$name}` or the `-` of `{{- name}}`, and is empty for any other name.
pub type SignedName { sign: Str, word: Str }

pub data Scan { markup: List<Markup>, choices: List<Choice>, unclosed: List<Open> }

const spaces = ascii_set(" \t\r\n")
const braces = ascii_set("\{}")
const markup_signs = ascii_set("\{}%")
const printf_options = ascii_set("0123456789.+-#hlL")
const choice_kinds = ["plural", "select", "selectordinal"]

// Returns the markup in `text`, in order.
pub fn find_markup(text: Str) -> List<Markup> {
  claim are_in_order(result, text.size)

  scan(text).markup
}

// Returns the choices at any depth, closed or not, in the order that they're opened.
pub fn find_choices(text: Str) -> List<Choice> {
  claim if is_flat(text) { result.is_empty() }

  scan(text).choices
}

pub spec fn are_in_order(found: [Markup], end: Int) -> Bool {
  every at, markup in found {
    markup.start < markup.end <= end
      and every earlier in 0..at { found[earlier].end <= markup.start }
  }
}

spec fn is_spelled(found: Markup?, spelling: [u8]?) -> Bool {
  if spelling is some(bytes) {
    found?.placeholder is some(placeholder) and placeholder.bytes == bytes
  } else {
    found is none
  }
}

// No other placeholder starts between `from` and the end of the markup, and it ends in neither half
// of a pair.
spec fn hides_nothing(text: [u8], markup: Markup, from: Int) -> Bool {
  markup.start < from < markup.end <= text.size
    and text[markup.end - 1] != '%'
    and every at in from..markup.end {
      text[at] != '{' and not (text[at] == '%' and syntax.byte_is(text, at + 1, '('))
    }
}

// How many braces open the placeholder at `at`, or 1 for a percent sign.
spec fn opening_size(text: [u8], at: Int) -> Int {
  if syntax.tripled_at(text, at) is not none { return 3 }
  if syntax.doubled_at(text, at) is not none { 2 } else { 1 }
}

// `found` has just the placeholders that start before `end`.
spec fn has_all_before(text: [u8], found: [Markup], end: Int) -> Bool {
  (every markup in found {
    markup.start < text.size
      and is_spelled(markup, placeholder_at(text, markup.start))
      and markup.is_after_percent == syntax.is_after_percent(text, markup.start)
  })
    and every at in 0..end {
      placeholder_at(text, at) is none or found.any(markup => markup.start == at)
    }
}

pub fn scan(text: Str) -> Scan {
  claim are_in_order(result.markup, text.size)
  claim if is_flat(text) {
    result.choices.is_empty()
      and result.unclosed.is_empty()
      and has_all_before(text, result.markup, text.size)
  }

  var found = List<Markup>(), choices = List<Choice>(), open = List<Open>(), at = 0
  while at < text.size {
    invariant 0 <= at <= text.size and are_in_order(found, at)
    invariant if is_flat(text) { choices.is_empty() and open.is_empty() }
    invariant if is_flat(text) {
      not syntax.is_escaped(text, at) and not syntax.is_inner_brace(text, at)
    }

    invariant if is_flat(text) { has_all_before(text, found, at) }

    if read_markup(text, at, edit open, edit choices) is some(markup) {
      at = markup.end
      found.push(markup)
    } else if text.bytes[at..].starts_with("%%") {
      at += 2
    } else {
      at += 1
      at += text.bytes[at..].find_in(markup_signs) else (text.size - at)
    }
  }

  Scan { markup: found, choices, unclosed: open }
}

fn read_markup(
  text: Str,
  start: Size,
  edit open: List<Open>,
  edit choices: List<Choice>,
) -> Markup? {
  from text
  proved require start < text.size
  claim if result is some(markup) { start == markup.start < markup.end <= text.size }
  claim if (old open).is_empty() and not syntax.nests_at(text, start) {
    open.is_empty()
      and choices.size == old choices.size
      and is_spelled(
        result,
        syntax.printf_at(text, start)
          else syntax.tripled_at(text, start)
          else syntax.doubled_at(text, start)
          else syntax.braced_at(text, start),
      )
      and if result is some(markup) {
        hides_nothing(text, markup, start + opening_size(text, start))
          and markup.is_after_percent == syntax.is_after_percent(text, start)
      }
  }

  match open.last()?.place {
    some(:between_arms(choice)) => {
      return read_between_arms(text, start, edit open, edit choices, choice)
    }
    some(:in_arm(choice)) if text[start] == '}' => {
      open[open.size - 1].place = :between_arms(choice)
      return Markup { start, end: start + 1 }
    }
    some(:in_format) if text[start] == '}' => return close(edit open, start, start + 1)
    else => {}
  }

  if text.bytes[start..].starts_with("%(") { return read_printf(text, start) }
  if text[start] != '{' { return none }
  if read_choice_opening(text, start) is some((choice, end)) {
    open.push(Open.new(text, start, choice.name, :between_arms(choices.size)))
    choices.push(choice)
    return Markup { start, end }
  }

  if read_braced(text, start, "\{\{\{", "}}}") is some(markup) { return markup }
  if read_braced(text, start, "\{\{", "}}") is some(markup) { return markup }
  if read_braced(text, start, "\{", "}") is some(markup) { return markup }
  (name, end) = read_format_opening(text, start) else return read_stray(text, start, edit open)
  open.push(Open.new(text, start, name, :in_format))
  Markup { start, end }
}

fn Open.new(text: Str, start: Size, name: SignedName, place: Place) -> Open {
  is_after_percent = follows_odd_run(text, start, '%')
  Open { placeholder: name.spelled(`{`, `}`), is_after_percent, place }
}

// Returns the markup that closes the innermost choice or format.
fn close(edit open: List<Open>, start: Size, end: Size) -> Markup {
  Open { placeholder, is_after_percent, is_malformed, .. } =
    open.pop() else panic("something is open")
  spelling = if is_malformed { "malformed {placeholder}" } else { placeholder }
  Markup { start, end, placeholder: spelling, is_after_percent }
}

// Whether an odd number of `byte` come directly before `at`. A pair of them is just text.
pub fn follows_odd_run(text: Str, at: Size, byte: u8) -> Bool {
  require at <= text.size
  claim result == syntax.follows_odd_run(text, at, byte)

  var start = at, is_odd = false
  while start > 0 and text[start - 1] == byte {
    invariant syntax.follows_odd_run(text, at, byte)
      == (syntax.follows_odd_run(text, start, byte) != is_odd)

    start -= 1
    is_odd = not is_odd
  }

  is_odd
}

// Reads a `{` that starts no placeholder. That's just text, except in a format, where it may only
// be the unnamed field `{}`. Any other is likely to be an arm of a choice whose opening is damaged.
fn read_stray(text: Str, start: Size, edit open: List<Open>) -> Markup? {
  if open.last()?.place != :in_format { return none }
  if text.get(start + 1) == '}' { return Markup { start, end: start + 2 } }
  open[open.size - 1].is_malformed = true
  none
}

// Reads the next arm's label and opening brace, or else the end of the innermost choice.
fn read_between_arms(
  text: Str,
  start: Size,
  edit open: List<Open>,
  edit choices: List<Choice>,
  choice: Size,
) -> Markup {
  from text

  length = text.bytes[start..].find_in(braces) else return Markup { start, end: text.size }
  end = start + length + 1
  if text[end - 1] == '}' {
    choices[choice].ending = text[start..end - 1]
    return close(edit open, start, end)
  }

  choices[choice].heads.push(text[start..end - 1])
  open[open.size - 1].place = :in_arm(choice)
  Markup { start, end }
}

// Reads `{name, plural,`, and returns the choice, with no arms yet, and where that ends.
fn read_choice_opening(text: Str, start: Size) -> (Choice, Size)? {
  claim if result is some((_, end)) {
    start < end <= text.size
      and syntax.signed_name_at(text, start + 1, '$') is some(name)
      and syntax.is_choice(text, name)
  }

  (name, after_name) = try read_signed_name(text, start + 1, "$")
  if text.get(after_name) != ',' { return none }
  (kind, after_kind) = try read_name(text, after_name + 1)
  if not choice_kinds.has(kind) { return none }
  if text.get(after_kind) == ',' { return (Choice { name, kind }, after_kind + 1) }

  // Without its comma, one that has arms is a malformed format. One that has none, as in
  // `{n, plural}`, would pass for a sound format.
  if text.get(end_of_format(text, after_kind)) != '}' { return none }
  (Choice { name, kind }, after_kind)
}

// Reads the `{total:` of `{total:{width}}`, and returns the name and where that ends.
fn read_format_opening(text: Str, start: Size) -> (SignedName, Size)? {
  (name, after_name) = try read_signed_name(text, start + 1, "$")
  if not has_format(text, after_name) or end_of_format(text, after_name) == text.size {
    return none
  }

  (name, after_name + 1)
}

// Reads a name in braces, which may have a format, as `{total, number}` and `{total:.2f}` do.
fn read_braced(text: Str, start: Size, opening: Str, closing: Str) -> Markup? {
  proved require (opening == `{` and closing == `}`)
    or (opening == `{{` and closing == `}}`)
    or (opening == `{{{` and closing == `}}}`)
  claim if opening == `{` { is_spelled(result, syntax.braced_at(text, start)) }
  claim if opening == `{{` { is_spelled(result, syntax.doubled_at(text, start)) }
  claim if opening == `{{{` { is_spelled(result, syntax.tripled_at(text, start)) }
  claim if result is some(markup) {
    markup.start == start
      and hides_nothing(text, markup, start + opening.size)
      and markup.is_after_percent == syntax.is_after_percent(text, start)
  }

  if not text.bytes[start..].starts_with(opening) { return none }
  sign = if opening == `{` { "$" } else { "-" }
  (name, after_name) = try read_signed_name(text, start + opening.size, sign)
  end = if has_format(text, after_name) { end_of_format(text, after_name) } else { after_name }
  if not text.bytes[end..].starts_with(closing) { return none }
  Markup {
    start,
    end: end + closing.size,
    placeholder: name.spelled(opening, closing),
    is_after_percent: follows_odd_run(text, start, '%'),
  }
}

pub fn SignedName.spelled(self, opening: Str, closing: Str) -> Text {
  "{opening}{@sign}{@word}{closing}"
}

fn has_format(text: Str, after_name: Size) -> Bool { text.get(after_name) is some(',' | ':' | '!') }

// A format stops at a brace, or at anything else that may start a placeholder.
fn end_of_format(text: Str, start: Size) -> Size {
  proved require start <= text.size
  claim result == syntax.format_end(text, start)

  var end = start
  while text.get(end) is some(byte) and not braces.has(byte) {
    if byte == '%' and text.get(end + 1) == '(' { break }
    end += 1
  }

  end
}

// Reads `%(name)s`. The last letter is part of the placeholder, since `%(name)d` fails on text.
fn read_printf(text: Str, start: Size) -> Markup? {
  proved require syntax.byte_is(text, start, '%') and syntax.byte_is(text, start + 1, '(')
  claim is_spelled(result, syntax.printf_at(text, start))
  claim if result is some(markup) {
    markup.start == start and hides_nothing(text, markup, start + 1) and not markup.is_after_percent
  }

  name_end = end_of_name(text, start + 2)
  if name_end == start + 2 or text.get(name_end) != ')' { return none }
  letter_at = text.bytes.skip(name_end + 1, printf_options)
  letter = try text.get(letter_at)
  if not letter.is_letter() { return none }
  Markup { start, end: letter_at + 1, placeholder: "{text[start..name_end]}){Char(letter)}" }
}

// Reads a name that may come after `sign`, and returns it and where its spaces end.
fn read_signed_name(text: Str, from: Size, sign: Str) -> (SignedName, Size)? {
  proved require sign.size == 1
  claim if syntax.signed_name_at(text, from, sign[0]) is some(name) {
    result is some((found, after))
      and found.sign == name.sign
      and found.word == text.bytes[name.start..name.end]
      and after == name.after
  } else {
    result is none
  }

  sign_at = text.bytes.skip(from, spaces)
  if text.get(sign_at) == sign[0] and read_name(text, sign_at + 1) is some((word, after)) {
    return (SignedName { sign, word }, after)
  }

  (word, after) = try read_name(text, from)
  (SignedName { sign: "", word }, after)
}

// Reads a name and the spaces around it, and returns the name and where the spaces end.
fn read_name(text: Str, from: Size) -> (Str, Size)? {
  claim if syntax.name_at(text, from) is some(name) {
    result is some((spelling, after))
      and spelling == text.bytes[name.start..name.end]
      and after == name.after
  } else {
    result is none
  }

  start = text.bytes.skip(from, spaces)
  end = end_of_name(text, start)
  if end == start { return none }
  (text[start..end], text.bytes.skip(end, spaces))
}

// A name may have any character outside ASCII, so that one that was translated by mistake is found.
fn end_of_name(text: Str, start: Size) -> Size {
  proved require start <= text.size
  claim result == syntax.name_end(text, start)

  var end = start
  while text.get(end) is some(byte) and is_name_byte(byte) { end += 1 }
  end
}

fn is_name_byte(byte: u8) -> Bool {
  byte.is_letter() or byte.is_digit() or byte is '_' | '.' | '-' | '[' | ']' or byte >= 0x80
}

// Returns each placeholder in `text` once. A choice that isn't closed gets a name of its own, so
// that it matches neither a sound one nor the lack of one.
pub fn names(text: Str) -> List<Text> {
  claim every name: Text {
    result.has(name)
      == (scan(text).markup.any(markup => markup.placeholder == name)
        or unclosed_names(scan(text).unclosed).has(name))
  }

  claim if is_flat(text) {
    (every name in result { syntax.has_placeholder(text, name) }) and every at in 0..text.size {
      if placeholder_at(text, at) is some(written) { result.any(name => name.bytes == written) }
    }
  }

  Scan { markup, unclosed, .. } = scan(text)
  var found = Set.of(markup.filter_map(each => each.placeholder))
  found.extend(unclosed_names(unclosed))
  prove every each in markup {
    if each.placeholder is some(name) { found.keys().has(name) }
  }

  found.keys()
}

fn unclosed_names(unclosed: [Open]) -> List<Text> {
  unclosed.filter(open => open.place is not :in_format).map(open => "unclosed {open.placeholder}")
}
