// Finds the named placeholders in a message, and compares a translation's with its source's.

// A range of bytes that the application reads, and its user doesn't. `placeholder` is the slot that
// it stands for, spelled without its format or spaces. Where a placeholder has others inside it, as
// `{n, plural, one {# file} other {{n} files}}` and `{total:{width}}` do, it's none for every part
// but the closing brace.
pub data Markup { start: Size, end: Size, placeholder: Text? = none }

// How a translation's placeholders differ from its source's.
pub data Mismatch { missing: List<Text>, unknown: List<Text> }

// A choice, or a format with placeholders inside, whose closing brace hasn't been reached.
type Open { placeholder: Text, place: Place }
type Place = between_arms | in_arm | in_format

type Scan { markup: List<Markup>, unclosed: List<Open> }

const spaces = ascii_set(" \t\r\n")
const braces = ascii_set("\{}")
const printf_options = ascii_set("0123456789.+-#")
const choice_kinds = ["plural", "select", "selectordinal"]

// Returns the markup in `text`, in order.
pub fn find_markup(text: Str) -> List<Markup> { scan(text).markup }

fn scan(text: Str) -> Scan {
  var found = List<Markup>(), open = List<Open>(), at = 0
  while at < text.size {
    if read_markup(text, at, edit open) is some(markup) {
      at = markup.end
      found.push(markup)
    } else if text.bytes[at..].starts_with("%%") {
      at += 2
    } else {
      at += 1
    }
  }

  Scan { markup: found, unclosed: open }
}

fn read_markup(text: Str, start: Size, edit open: List<Open>) -> Markup? {
  match open.last()?.place {
    some(:between_arms) => return read_between_arms(text, start, edit open)
    some(:in_arm) if text[start] == '}' => {
      open[open.size - 1].place = :between_arms
      return Markup { start, end: start + 1 }
    }
    some(:in_format) if text[start] == '}' => {
      return Markup { start, end: start + 1, placeholder: open.pop()?.placeholder }
    }
    else => {}
  }

  if text.bytes[start..].starts_with("%(") { return read_printf(text, start) }
  if text[start] != '{' { return none }
  if read_choice_opening(text, start) is some((name, end)) {
    open.push(Open { placeholder: "\{{name}}", place: :between_arms })
    return Markup { start, end }
  }

  if read_braced(text, start, "\{\{", "}}") is some(markup) { return markup }
  if read_braced(text, start, "\{", "}") is some(markup) { return markup }
  (name, end) = try read_format_opening(text, start)
  open.push(Open { placeholder: "\{{name}}", place: :in_format })
  Markup { start, end }
}

// Reads the next arm's label and opening brace, or else the end of the innermost choice.
fn read_between_arms(text: Str, start: Size, edit open: List<Open>) -> Markup {
  length = text.bytes[start..].find_in(braces) else return Markup { start, end: text.size }
  end = start + length + 1
  if text[end - 1] == '}' {
    return Markup { start, end, placeholder: open.pop()?.placeholder }
  }

  open[open.size - 1].place = :in_arm
  Markup { start, end }
}

// Reads `{name, plural,`, and returns the name and where that ends.
fn read_choice_opening(text: Str, start: Size) -> (Str, Size)? {
  (name, after_name) = try read_name(text, start + 1)
  if text.get(after_name) != ',' { return none }
  (kind, after_kind) = try read_name(text, after_name + 1)
  if text.get(after_kind) != ',' or not choice_kinds.has(kind) { return none }
  (name, after_kind + 1)
}

// Reads the `{total:` of `{total:{width}}`, and returns the name and where that ends.
fn read_format_opening(text: Str, start: Size) -> (Str, Size)? {
  (name, after_name) = try read_name(text, start + 1)
  if not has_format(text, after_name) or end_of_format(text, after_name) == text.size {
    return none
  }

  (name, after_name + 1)
}

// Reads a name in braces, which may have a format, as `{total, number}` and `{total:.2f}` do.
fn read_braced(text: Str, start: Size, opening: Str, closing: Str) -> Markup? {
  if not text.bytes[start..].starts_with(opening) { return none }
  (name, after_name) = try read_name(text, start + opening.size)
  end = if has_format(text, after_name) { end_of_format(text, after_name) } else { after_name }
  if not text.bytes[end..].starts_with(closing) { return none }
  Markup { start, end: end + closing.size, placeholder: "{opening}{name}{closing}" }
}

fn has_format(text: Str, after_name: Size) -> Bool { text.get(after_name) is some(',' | ':' | '!') }

// A format stops at a brace, or at anything else that may start a placeholder.
fn end_of_format(text: Str, start: Size) -> Size {
  var end = start
  while text.get(end) is some(byte) and not braces.has(byte) {
    if byte == '%' and text.get(end + 1) == '(' { break }
    end += 1
  }

  end
}

// Reads `%(name)s`. The last letter is part of the placeholder, since `%(name)d` fails on text.
fn read_printf(text: Str, start: Size) -> Markup? {
  name_end = end_of_name(text, start + 2)
  if name_end == start + 2 or text.get(name_end) != ')' { return none }
  letter_at = text.bytes.skip(name_end + 1, printf_options)
  letter = try text.get(letter_at)
  if not letter.is_letter() { return none }
  Markup { start, end: letter_at + 1, placeholder: "{text[start..name_end]}){Char(letter)}" }
}

// Reads a name and the spaces around it, and returns the name and where the spaces end.
fn read_name(text: Str, from: Size) -> (Str, Size)? {
  start = text.bytes.skip(from, spaces)
  end = end_of_name(text, start)
  if end == start { return none }
  (text[start..end], text.bytes.skip(end, spaces))
}

// A name may have any character outside ASCII, so that one that was translated by mistake is found.
fn end_of_name(text: Str, start: Size) -> Size {
  var end = start
  while text.get(end) is some(byte) and is_name_byte(byte) { end += 1 }
  end
}

fn is_name_byte(byte: u8) -> Bool {
  byte.is_letter() or byte.is_digit() or byte is '_' | '.' | '-' or byte >= 0x80
}

// Returns each placeholder in `text` once. A choice that isn't closed gets a name of its own, so
// that it matches neither a sound one nor the lack of one.
pub fn names(text: Str) -> List<Text> {
  Scan { markup, unclosed } = scan(text)
  var found = Set.of(markup.filter_map(each => each.placeholder))
  for open in unclosed {
    if open.place is not :in_format { found.add("unclosed {open.placeholder}") }
  }

  found.keys()
}

pub spec fn are_same(source: Str, translation: Str) -> Bool {
  (every name in names(source) { names(translation).has(name) })
    and (every name in names(translation) { names(source).has(name) })
}

// Returns none if the two have exactly the same placeholders.
pub fn compare(source: Str, translation: Str) -> Mismatch? {
  claim (result is none) == are_same(source, translation)

  wanted = names(source)
  given = names(translation)
  missing = wanted.filter(name => not given.has(name))
  unknown = given.filter(name => not wanted.has(name))
  if missing.is_empty() and unknown.is_empty() { none } else { Mismatch { missing, unknown } }
}
