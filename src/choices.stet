// ICU's rules for a message that has a `plural`, a `select` or a `selectordinal`.
import unicode
import ./plurals { Form }
import ./scanner { Choice, find_choices, follows_odd_run }
import ./syntax

// Why the application couldn't fill a translation in.
pub type Fault = wrong_label(choice: Text, label: Text) | no_other(choice: Text) | quote

const digits = ascii_set("0123456789")

spec fn lacks_other(text: Str) -> Bool {
  any choice in find_choices(text) { not labels(choice).has("other") }
}

spec fn has_wrong_label(text: Str) -> Bool {
  any choice in find_choices(text) { wrong_label(choice) is not none }
}

spec fn has_choice(text: Str) -> Bool { not find_choices(text).is_empty() }

// Only a source with a choice is known to be ICU, so only there is an apostrophe a fault.
spec fn is_quoting(source: Str) -> Bool { has_choice(source) and syntax.has_quote(source) }

// The translation has no kind of fault that its source doesn't have.
pub spec fn can_fill(source: Str, translation: Str) -> Bool {
  (lacks_other(source) or not lacks_other(translation))
    and (has_wrong_label(source) or not has_wrong_label(translation))
    and if has_choice(source) or has_choice(translation) {
      is_quoting(source) or not syntax.has_quote(translation)
    }
}

pub fn find_fault(source: Str, translation: Str) -> Fault? {
  claim (result is none) == can_fill(source, translation)

  given = find_choices(translation)
  is_quoted = has_quote(translation)
  if given.is_empty() and not is_quoted { return none }
  wanted = find_choices(source)
  if first_wrong_label(wanted) is none and first_wrong_label(given) is some(fault) { return fault }
  if first_without_other(wanted) is none and first_without_other(given) is some(fault) {
    return fault
  }

  may_quote = if wanted.is_empty() { given.is_empty() } else { has_quote(source) }
  if is_quoted and not may_quote { :quote } else { none }
}

fn has_quote(text: Str) -> Bool {
  claim result == syntax.has_quote(text)

  any at, byte in text.bytes { byte is '{' | '}' | '#' and follows_odd_run(text, at, '\'') }
}

fn first_wrong_label(choices: [Choice]) -> Fault? {
  claim (result is none) == every choice in choices { wrong_label(choice) is none }

  for choice in choices {
    if wrong_label(choice) is some(label) { return :wrong_label(title(choice), label) }
  }

  none
}

fn first_without_other(choices: [Choice]) -> Fault? {
  claim (result is none) == every choice in choices { labels(choice).has("other") }

  for choice in choices {
    if not labels(choice).has("other") { return :no_other(title(choice)) }
  }

  none
}

fn title(choice: Choice) -> Text { "{choice.kind} {choice.name.spelled(`{`, `}`)}" }

// A select's labels are free. In a plural, even the text after the last arm is a wrong one.
fn wrong_label(choice: Choice) -> Str? {
  if choice.kind == "select" { return none }
  if labels(choice).first_where(label => not suits_plural(label)) is some(label) { return label }
  ending = trimmed(choice.ending)
  if ending.is_empty() or choice.heads.is_empty() { none } else { ending }
}

fn labels(choice: Choice) -> List<Str> {
  var found = choice.heads.map(head => trimmed(head))
  if choice.kind != "select" and not found.is_empty() { found[0] = without_offset(found[0]) }
  found
}

fn without_offset(head: Str) -> Str {
  number = head.strip_prefix("offset:") else return head
  trimmed(after_number(trimmed(number)) else return head)
}

fn suits_plural(label: Str) -> Bool {
  Form.from_name(label) is not none
    or (label.strip_prefix("=") is some(number) and after_number(number) == "")
}

// Returns the rest of a text that starts with a number such as 2 or -1.5.
fn after_number(text: Str) -> Str? {
  rest = try after_digits(text.trim_prefix("-"))
  if rest.strip_prefix(".") is some(fraction) { after_digits(fraction) } else { rest }
}

fn after_digits(text: Str) -> Str? {
  end = text.bytes.skip(0, digits)
  if end == 0 { none } else { text[end..] }
}

// ICU's spaces include the direction marks, but not the no-break space.
fn trimmed(text: Str) -> Str {
  unicode.trim_where(
    text,
    char => char is ' ' | '\t'..='\r' | '\u{85}' | '\u{200e}' | '\u{200f}' | '\u{2028}'
      | '\u{2029}',
  )
}
