test "each style of placeholder is found" {
  expect names(`Hi {name}, {{ user.city }} has %(count)d and {0}`)
    == [`{name}`, `{{user.city}}`, "%(count)d", `{0}`]
  expect names(`Pay ${price} or %{share}`) == [`{price}`, `{share}`]
}

test "a format isn't part of a placeholder's name" {
  expect names(`{a, number, ::currency/EUR} {b:.2f} {c!r} {{d, date}} %(e)5.2f`)
    == [`{a}`, `{b}`, `{c}`, `{{d}}`, "%(e)f"]
}

test "Python's fields are found with any attributes, indexes, options and lengths" {
  (first, second) = (each("", ".b", "[0]", "[key]"), each("", ".b", "[0]", "[key]"))
  field = "{each("a", "0")}{first}{second}"
  expect names("\{{field}{each("", "!r", ":>5")}}") == ["\{{field}}"]

  for options in ["", "-5", "#010.2"] {
    for length in ["", "h", "l", "L"] {
      for letter in "diouxXeEfFgGcrsa".chars {
        expect names("%(a){options}{length}{letter}") == ["%(a){letter}"]
      }
    }
  }
}

test "other braces and percent signs are just text" {
  text = each("", `{`, `}`, `{}`, `{two words}`, `{open`, `{a:{`, "50% (or so)", "%(a)", "%%(a)s")
  expect names(text).is_empty()
}

test "the arms of a choice are text, which may have placeholders of its own" {
  expect names(`{n, plural, one {file} other {files}}`) == [`{n}`]
  expect names(`{n, plural, offset:1 =0 {{who}} other {{who} and {g, select, other {them}}}} {x}`)
    == [`{who}`, `{g}`, `{n}`, `{x}`]
}

test "a format may have placeholders of its own" {
  expect names(`{value:{width}.2f}`) == [`{width}`, `{value}`]
  expect names(`{0,choice,0#none|1#{1}}`) == [`{1}`, `{0}`]
  expect names(`p {color: %(color)s}`) == ["%(color)s", `{color}`]
  expect names(`{n, plural, other {{a:{b}} files}} {x}`) == [`{b}`, `{a}`, `{n}`, `{x}`]
}

test "a format may take its width from an unnamed field" {
  expect names(`{total:{}} {a}`) == [`{total}`, `{a}`] and names(`{total:{}`).is_empty()
}

test "a format is called malformed once, however many stray braces it has" {
  expect names(each(`{n, pluriel, other {# a}}`, `{n, pluriel, one {# a other {# b}`))
    == [`malformed {n}`]
}

test "a name with a dollar sign may have a choice, or a format with placeholders" {
  expect names(`{$n, plural, one {file} other {files}} {$total:{width}}`)
    == [`{$n}`, `{width}`, `{$total}`]
}

table Fragment | text: Str {
  opening      | `{`
  closing      | `}`
  name         | "a"
  accent       | "é"
  comma        | ","
  space        | " "
  percent      | "%"
  dollar       | "$"
  dash         | "-"
  printf       | "%(a)"
  choice       | `{n, plural,`
}

test "markup is in order, and never splits a character" (fragments: List<Fragment>) {
  text = fragments.map(fragment => fragment.text).join("")
  var at = 0
  for markup in find_markup(text) {
    expect at <= markup.start < markup.end and text.slice(markup.start, markup.end) is not none
    at = markup.end
  }
}

test "a placeholder is found whatever prose is around it" (before: Text, after: Text) {
  prose = [before, after].map(text => text.replace(`{`, "").replace("%", ""))
  expect names("{prose[0]}\{name}{prose[1]}") == [`{name}`]
}

pub table Name | text: Str {
  plain        | "n"
  capital      | "N"
  digit        | "0"
  dotted       | "user.first_name-2"
  accented     | "prénom"
}

pub table Prose | text: Str {
  word          | "files"
  spaces        | " \n"
  marks         | "#, (a): $!"
  percent       | "100%% "
  not_named     | `%s {} {two words} `
  kanji         | "件"
}

pub table Format | text: Str {
  bare           | ""
  icu            | ", number, ::percent"
  python         | ":%Y.2f"
  conversion     | "!r"
}

pub table Style | opening: Str | sign: Str | closing: Str {
  single        | `{`          | ""        | `}`
  variable      | `{`          | "$"       | `}`
  doubled       | `{{`         | ""        | `}}`
  unescaped     | `{{`         | "-"       | `}}`
  tripled       | `{{{`        | ""        | `}}}`
}

pub fn Style.write(self, name: Name, is_spaced: Bool = false, format: Format = :bare) -> Text {
  gap = " ".repeat(Int(is_spaced))
  "{@opening}{gap}{@sign}{gap}{name.text}{gap}{format.text}{@closing}"
}

pub type Kind = plural | select | selectordinal

// A message's parts, whose placeholders are known without scanning it.
pub type Part =
  | prose(Prose)
  | braced(Name, Format, Style, is_spaced: Bool)
  | printf(Name, is_number: Bool)
  | nested_format(Name, List<Part>)
  | choice(Name, Kind, first: List<Part>, other: List<Part>)

// Returns the text, and adds the placeholders that were written to `written`.
pub fn write(parts: [Part], edit written: Set<Text>, is_nested: Bool = false) -> Text {
  var text = ""
  for part in parts {
    (piece, placeholder): (Text, Text?) = match part {
      // Inside another placeholder, a brace can't be just text.
      :prose(prose) => (if is_nested and prose is :not_named { "%s " } else { prose.text }, none)
      :braced(name, format, style, is_spaced) => {
        (style.write(name, is_spaced, format), style.write(name))
      }
      :printf(name, false) => ("%({name.text})s", "%({name.text})s")
      :printf(name, true) => ("%({name.text})+05.2f", "%({name.text})f")
      :nested_format(name, inner) => {
        ("\{{name.text}:{write(inner, edit written, true)}}", "\{{name.text}}")
      }
      :choice(name, kind, first, other) => {
        arms = [write(first, edit written, true), write(other, edit written, true)]
        ("\{{name.text}, {kind.name}, =1 \{{arms[0]}} other\{{arms[1]}} }", "\{{name.text}}")
      }
    }

    text.add(piece)
    if placeholder is some(slot) { written.add(slot) }
  }

  text
}

test "the placeholders that are found are just those that were written" (parts: List<Part>) {
  var written = Set<Text>()
  text = write(parts, edit written)
  expect Set.of(names(text)) == written
}
