// Compares a translation's placeholders with its source's.
import ./scanner { Markup, find_markup, names, scan }
import ./syntax { is_flat }

// How a translation's placeholders differ from its source's.
pub data Mismatch { missing: List<Text>, unknown: List<Text> }

pub spec fn are_same(source: Str, translation: Str) -> Bool {
  (every name in names(source) { names(translation).has(name) })
    and (every name in names(translation) { names(source).has(name) })
}

// Returns none if the two have exactly the same placeholders.
pub fn compare(source: Str, translation: Str) -> Mismatch? {
  claim (result is none) == are_same(source, translation)

  // This one doesn't depend on what the scanner finds.
  claim if is_flat(source) and is_flat(translation) {
    (result is none)
      == (syntax.has_all_of(translation, source) and syntax.has_all_of(source, translation))
  }

  wanted = names(source)
  given = names(translation)
  missing = wanted.filter(name => not given.has(name))
  unknown = given.filter(name => not wanted.has(name))
  if missing.is_empty() and unknown.is_empty() { none } else { Mismatch { missing, unknown } }
}

spec fn is_always_after_percent(found: [Markup], name: Str) -> Bool {
  every markup in found {
    if markup.placeholder == name { markup.is_after_percent }
  }
}

pub spec fn keeps_percent_signs(source: Str, translation: Str) -> Bool {
  every markup in find_markup(source) {
    if markup.placeholder is some(name)
        and syntax.is_plain(name)
        and is_always_after_percent(find_markup(source), name) {
      is_always_after_percent(find_markup(translation), name)
    }
  }
}

// Returns a `{name}` that the source always writes as `%{name}`, and the translation doesn't.
pub fn find_lost_percent(source: Str, translation: Str) -> Text? {
  claim (result is none) == keeps_percent_signs(source, translation)
  claim if is_flat(source) and is_flat(translation) {
    (result is none) == syntax.keeps_percent_signs(source, translation)
  }

  wanted = find_markup(source)
  if not wanted.any(markup => markup.is_after_percent) { return none }
  free = without_percent(wanted)
  lacking = without_percent(find_markup(translation))
  for markup in wanted {
    name = markup.placeholder else continue
    if is_plain(name) and lacking.has(name) and not free.has(name) { return name }
  }

  none
}

// Returns the placeholders that are written at least once with no percent sign before them.
fn without_percent(found: [Markup]) -> Set<Text> {
  claim every name: Text { result.has(name) == not is_always_after_percent(found, name) }

  var bare = Set<Text>()
  for markup in found {
    if markup.placeholder is some(name) and not markup.is_after_percent { bare.add(name) }
  }

  bare
}

fn is_plain(placeholder: Str) -> Bool {
  placeholder.get(0) == '{' and placeholder.get(1) is not some('{' | '$')
}

// Whether the two have the same placeholders, as often and in the same order. It's quicker than
// `compare`.
pub fn are_in_step(first: Str, second: Str) -> Bool {
  claim if result {
    every name: Text { names(first).has(name) == names(second).has(name) }
  }

  (a, b) = (scan(first), scan(second))
  a.unclosed == b.unclosed
    and a.markup.size == b.markup.size
    and every at, markup in a.markup { markup.placeholder == b.markup[at].placeholder }
}
