// What a placeholder looks like, for the scanner's claims. Each rule here looks at one position of
// a text, and none calls the scanner's code.

const spaces = ascii_set(" \t\r\n")
const printf_options = ascii_set("0123456789.+-#hlL")

pub spec fn byte_is(text: [u8], at: Int, byte: u8) -> Bool {
  0 <= at < text.size and text[at] == byte
}

spec fn is_letter(byte: u8) -> Bool { byte is 'a'..='z' | 'A'..='Z' }

pub spec fn is_in_name(byte: u8) -> Bool {
  is_letter(byte) or byte is '0'..='9' | '_' | '.' | '-' | '[' | ']' or byte >= 0x80
}

// Where the name that starts at `at` ends.
pub spec fn name_end(text: [u8], at: Int) -> Int {
  require 0 <= at <= text.size
  decreases text.size - at
  claim at <= result <= text.size and (result == text.size or not is_in_name(text[result]))
  claim every inside in at..result { is_in_name(text[inside]) }

  if at < text.size and is_in_name(text[at]) { name_end(text, at + 1) } else { at }
}

pub spec fn ends_format(text: [u8], at: Int) -> Bool {
  byte_is(text, at, '{')
    or byte_is(text, at, '}')
    or (byte_is(text, at, '%') and byte_is(text, at + 1, '('))
}

// Where the format that starts at `at` ends.
pub spec fn format_end(text: [u8], at: Int) -> Int {
  require 0 <= at <= text.size
  decreases text.size - at
  claim at <= result <= text.size and (result == text.size or ends_format(text, result))
  claim every inside in at..result { not ends_format(text, inside) }

  if at < text.size and not ends_format(text, at) { format_end(text, at + 1) } else { at }
}

// A name at `start..end`, whose spaces end at `after`. `sign` is empty if it has none before it.
pub spec data Name { sign: [u8] = [], start: Int, end: Int, after: Int }

pub spec fn name_at(text: [u8], at: Int) -> Name? {
  claim if result is some(name) { 0 <= at <= name.start < name.end <= name.after <= text.size }

  if not 0 <= at <= text.size { return none }
  start = text.skip(at, spaces)
  end = name_end(text, start)
  if end == start { none } else { Name { start, end, after: text.skip(end, spaces) } }
}

// The same, but it may come after `sign`, as in `{$name}` and `{{- name}}`.
pub spec fn signed_name_at(text: [u8], at: Int, sign: u8) -> Name? {
  claim if result is some(name) { 0 <= at <= name.start < name.end <= name.after <= text.size }

  if not 0 <= at <= text.size { return none }
  sign_at = text.skip(at, spaces)
  if byte_is(text, sign_at, sign) and name_at(text, sign_at + 1) is some(name) {
    Name { ..name, sign: [sign] }
  } else {
    name_at(text, at)
  }
}

pub spec fn has_format(text: [u8], name: Name) -> Bool {
  0 <= name.after < text.size and text[name.after] is ',' | ':' | '!'
}

// Where the closing brace has to be.
pub spec fn closing_at(text: [u8], name: Name) -> Int {
  if has_format(text, name) { format_end(text, name.after) } else { name.after }
}

// `{name}` or `{$name}`, with any spaces and format.
pub spec fn braced_at(text: [u8], at: Int) -> [u8]? {
  name = try signed_name_at(text, at + 1, '$')
  if byte_is(text, at, '{') and byte_is(text, closing_at(text, name), '}') {
    `{`.bytes + name.sign + text[name.start..name.end] + `}`.bytes
  } else {
    none
  }
}

// `{{name}}` or `{{- name}}`, likewise.
pub spec fn doubled_at(text: [u8], at: Int) -> [u8]? {
  name = try signed_name_at(text, at + 2, '-')
  closing = closing_at(text, name)
  if byte_is(text, at, '{')
      and byte_is(text, at + 1, '{')
      and byte_is(text, closing, '}')
      and byte_is(text, closing + 1, '}') {
    `{{`.bytes + name.sign + text[name.start..name.end] + `}}`.bytes
  } else {
    none
  }
}

// `{{{name}}}`, which is either of those with one more pair of braces.
pub spec fn tripled_at(text: [u8], at: Int) -> [u8]? {
  name = try signed_name_at(text, at + 3, '-')
  if byte_is(text, at, '{')
      and doubled_at(text, at + 1) is not none
      and byte_is(text, closing_at(text, name) + 2, '}') {
    `{{{`.bytes + name.sign + text[name.start..name.end] + `}}}`.bytes
  } else {
    none
  }
}

// `%(name)s`, with any options before its letter.
pub spec fn printf_at(text: [u8], at: Int) -> [u8]? {
  if not byte_is(text, at, '%') or not byte_is(text, at + 1, '(') { return none }
  end = name_end(text, at + 2)
  if end == at + 2 or not byte_is(text, end, ')') { return none }
  letter_at = text.skip(end + 1, printf_options)
  if letter_at < text.size and is_letter(text[letter_at]) {
    text[at..end] + [')', text[letter_at]]
  } else {
    none
  }
}

// The second of each pair of percent signs is just text.
pub spec fn is_escaped(text: [u8], at: Int) -> Bool {
  at > 0 and byte_is(text, at, '%') and byte_is(text, at - 1, '%') and not is_escaped(text, at - 1)
}

// The inside of `{{name}}` or `{{{name}}}` isn't another placeholder.
pub spec fn is_inner_brace(text: [u8], at: Int) -> Bool {
  doubled_at(text, at - 1) is not none or tripled_at(text, at - 1) is not none
}

// The placeholder that starts at `at`.
pub spec fn placeholder_at(text: [u8], at: Int) -> [u8]? {
  if is_escaped(text, at) or is_inner_brace(text, at) { return none }
  printf_at(text, at) else tripled_at(text, at) else doubled_at(text, at) else braced_at(text, at)
}

// A choice starts here, or a format that runs into another placeholder.
pub spec fn nests_at(text: [u8], at: Int) -> Bool {
  name = signed_name_at(text, at + 1, '$') else return false
  closing = closing_at(text, name)
  byte_is(text, at, '{')
    and has_format(text, name)
    and (is_choice(text, name) or (closing < text.size and text[closing] != '}'))
}

pub spec fn is_choice(text: [u8], name: Name) -> Bool {
  kind = name_at(text, name.after + 1) else return false
  word = text[kind.start..kind.end]
  byte_is(text, name.after, ',')
    and (byte_is(text, kind.after, ',') or byte_is(text, format_end(text, kind.after), '}'))
    and (word == "plural" or word == "select" or word == "selectordinal")
}

// The text has no placeholder that can hold others.
pub spec fn is_flat(text: [u8]) -> Bool {
  every at in 0..text.size { not nests_at(text, at) }
}

pub spec fn has_placeholder(text: [u8], placeholder: [u8]) -> Bool {
  any at in 0..text.size { placeholder_at(text, at) == placeholder }
}

// Each placeholder that's written in `other` is written in `text` too.
pub spec fn has_all_of(text: [u8], other: [u8]) -> Bool {
  every at in 0..other.size {
    if placeholder_at(other, at) is some(placeholder) { has_placeholder(text, placeholder) }
  }
}

// An odd number of `byte` come directly before `at`.
pub spec fn follows_odd_run(text: [u8], at: Int, byte: u8) -> Bool {
  at > 0 and byte_is(text, at - 1, byte) and not follows_odd_run(text, at - 1, byte)
}

// The brace of `%{name}` is at `at`.
pub spec fn is_after_percent(text: [u8], at: Int) -> Bool {
  byte_is(text, at, '{') and follows_odd_run(text, at, '%')
}

// It's `{name}`, and not one of the other styles.
pub spec fn is_plain(placeholder: [u8]) -> Bool {
  byte_is(placeholder, 0, '{')
    and not byte_is(placeholder, 1, '{')
    and not byte_is(placeholder, 1, '$')
}

pub spec fn is_always_after_percent(text: [u8], placeholder: [u8]) -> Bool {
  every at in 0..text.size {
    if placeholder_at(text, at) == placeholder { is_after_percent(text, at) }
  }
}

// Each `{name}` that `source` only ever writes as `%{name}` is only ever written so in `text`.
pub spec fn keeps_percent_signs(source: [u8], text: [u8]) -> Bool {
  every at in 0..source.size {
    if placeholder_at(source, at) is some(placeholder)
        and is_plain(placeholder)
        and is_always_after_percent(source, placeholder) {
      is_always_after_percent(text, placeholder)
    }
  }
}

// ICU would read some brace or `#` of the text as quoted.
pub spec fn has_quote(text: [u8]) -> Bool {
  any at, byte in text { byte is '{' | '}' | '#' and follows_odd_run(text, at, '\'') }
}
