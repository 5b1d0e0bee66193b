test "each style of placeholder is found" {
  expect names(`Hi {name}, {{ user.city }} has %(count)d and {0}`)
    == [`{name}`, `{{user.city}}`, "%(count)d", `{0}`]
  expect names(`Pay ${price} or %{share}`) == [`{price}`, `{share}`]
}

test "a format isn't part of a placeholder's name" {
  expect names(`{a, number, ::currency/EUR} {b:.2f} {c!r} {{d, date}} %(e)5.2f`)
    == [`{a}`, `{b}`, `{c}`, `{{d}}`, "%(e)f"]
}

test "a name may have an index, and a printf letter a length" {
  expect compare(`Hi {user[name]}`, "Salut")?.missing == [`{user[name]}`]
  expect compare("%(n)ld", "%(n)l")?.missing == ["%(n)d"]
}

test "Python's fields are found with any attributes, indexes, options and lengths" {
  (first, second) = (each("", ".b", "[0]", "[key]"), each("", ".b", "[0]", "[key]"))
  field = "{each("a", "0")}{first}{second}"
  expect names("\{{field}{each("", "!r", ":>5")}}") == ["\{{field}}"]

  for options in ["", "-5", "#010.2"] {
    for length in ["", "h", "l", "L"] {
      for letter in "diouxXeEfFgGcrsa".chars {
        expect names("%(a){options}{length}{letter}") == ["%(a){letter}"]
      }
    }
  }
}

test "other braces and percent signs are just text" {
  text = each("", `{`, `}`, `{}`, `{two words}`, `{open`, `{a:{`, "50% (or so)", "%(a)", "%%(a)s")
  expect names(text).is_empty()
}

test "the arms of a choice are text, which may have placeholders of its own" {
  expect names(`{n, plural, one {file} other {files}}`) == [`{n}`]
  expect names(`{n, plural, offset:1 =0 {{who}} other {{who} and {g, select, other {them}}}} {x}`)
    == [`{who}`, `{g}`, `{n}`, `{x}`]
}

test "order and repeats are free" {
  expect compare(`{a} to {b}`, `{b}, {b} de {a}`) is none
  expect compare(
    `{n, plural, one {a file} other {# files}}`,
    `{n, plural, one {{n} plik} few {{n} pliki} other {{n} plików}}`,
  ) is none
}

test "a placeholder that's dropped, translated or respelled is reported" {
  expect compare(`Hi {name}`, "Salut") == Mismatch { missing: [`{name}`], unknown: [] }
  expect compare("Hi", `Salut {prénom}`) == Mismatch { missing: [], unknown: [`{prénom}`] }
  expect compare(`{name}`, `{Name}`) == Mismatch { missing: [`{name}`], unknown: [`{Name}`] }
  expect compare(`{{name}}`, `{{name}`) == Mismatch { missing: [`{{name}}`], unknown: [`{name}`] }
  expect compare("%(n)s", "%(n)d") == Mismatch { missing: ["%(n)s"], unknown: ["%(n)d"] }
}

test "a choice that isn't closed is missing" {
  expect compare(`{n, plural, other {#}}`, `{n, plural, other {#}`)?.missing == [`{n}`]
}

table Fragment | text: Str {
  opening      | `{`
  closing      | `}`
  name         | "a"
  accent       | "é"
  comma        | ","
  space        | " "
  percent      | "%"
  dollar       | "$"
  dash         | "-"
  printf       | "%(a)"
  choice       | `{n, plural,`
}

test "markup is in order, and never splits a character" (fragments: List<Fragment>) {
  text = fragments.map(fragment => fragment.text).join("")
  var at = 0
  for markup in find_markup(text) {
    expect at <= markup.start < markup.end and text.slice(markup.start, markup.end) is not none
    at = markup.end
  }
}

test "a placeholder is found whatever prose is around it" (before: Text, after: Text) {
  prose = [before, after].map(text => text.replace(`{`, "").replace("%", ""))
  expect names("{prose[0]}\{name}{prose[1]}") == [`{name}`]
}

test "a format may have placeholders of its own" {
  expect names(`{value:{width}.2f}`) == [`{width}`, `{value}`]
  expect names(`{0,choice,0#none|1#{1}}`) == [`{1}`, `{0}`]
  expect names(`p {color: %(color)s}`) == ["%(color)s", `{color}`]
  expect names(`{n, plural, other {{a:{b}} files}} {x}`) == [`{b}`, `{a}`, `{n}`, `{x}`]
  expect compare(`{value:{width}}`, `{width}`) == Mismatch { missing: [`{value}`], unknown: [] }
}

test "a choice that isn't closed is refused, even if its arms or its source hide that" {
  unclosed = Mismatch { missing: [], unknown: [`unclosed {n}`] }
  expect compare(`{n} files`, `{n, plural, one {{n} plik} other {{n} pliki}`) == unclosed
  expect compare("Files", `{n, plural, other {pliki`) == unclosed
}

test "a plural that has lost a comma, or had its keyword translated, is refused" {
  broken = each(`{n, plural other {# fichiers}`, `{n, pluriel, other {# fichiers}}`)
  expect compare(`{n, plural, other {# files}}`, broken) is not none
}

test "a format is called malformed once, however many stray braces it has" {
  expect names(each(`{n, pluriel, other {# a}}`, `{n, pluriel, one {# a other {# b}`))
    == [`malformed {n}`]
}

table Name | text: Str {
  plain    | "n"
  capital  | "N"
  digit    | "0"
  dotted   | "user.first_name-2"
  accented | "prénom"
}

table Prose | text: Str {
  word      | "files"
  spaces    | " \n"
  marks     | "#, (a): $!"
  percent   | "100%% "
  not_named | `%s {} {two words} `
  kanji     | "件"
}

table Format | text: Str {
  bare       | ""
  icu        | ", number, ::percent"
  python     | ":%Y.2f"
  conversion | "!r"
}

table Style | opening: Str | sign: Str | closing: Str {
  single    | `{`          | ""        | `}`
  variable  | `{`          | "$"       | `}`
  doubled   | `{{`         | ""        | `}}`
  unescaped | `{{`         | "-"       | `}}`
  tripled   | `{{{`        | ""        | `}}}`
}

fn Style.write(self, name: Name, is_spaced: Bool = false, format: Format = :bare) -> Text {
  gap = " ".repeat(Int(is_spaced))
  "{@opening}{gap}{@sign}{gap}{name.text}{gap}{format.text}{@closing}"
}

type Kind = plural | select | selectordinal

// A message's parts, whose placeholders are known without scanning it.
type Part =
  | prose(Prose)
  | braced(Name, Format, Style, is_spaced: Bool)
  | printf(Name, is_number: Bool)
  | nested_format(Name, List<Part>)
  | choice(Name, Kind, first: List<Part>, other: List<Part>)

// Returns the text, and adds the placeholders that were written to `written`.
fn write(parts: [Part], edit written: Set<Text>, is_nested: Bool = false) -> Text {
  var text = ""
  for part in parts {
    (piece, placeholder): (Text, Text?) = match part {
      // Inside another placeholder, a brace can't be just text.
      :prose(prose) => (if is_nested and prose is :not_named { "%s " } else { prose.text }, none)
      :braced(name, format, style, is_spaced) => {
        (style.write(name, is_spaced, format), style.write(name))
      }
      :printf(name, false) => ("%({name.text})s", "%({name.text})s")
      :printf(name, true) => ("%({name.text})+05.2f", "%({name.text})f")
      :nested_format(name, inner) => {
        ("\{{name.text}:{write(inner, edit written, true)}}", "\{{name.text}}")
      }
      :choice(name, kind, first, other) => {
        arms = [write(first, edit written, true), write(other, edit written, true)]
        ("\{{name.text}, {kind.name}, =1 \{{arms[0]}} other\{{arms[1]}} }", "\{{name.text}}")
      }
    }

    text.add(piece)
    if placeholder is some(slot) { written.add(slot) }
  }

  text
}

test "the placeholders that are found are just those that were written" (parts: List<Part>) {
  var written = Set<Text>()
  text = write(parts, edit written)
  expect Set.of(names(text)) == written
}

test "each style matches only itself, however it's spaced, even if it fills an arm" {
  (wanted, given) = (each(Style.all), each(Style.all))
  around = each("#", `{g, select, other {#}}`, `{g, select, other {{n, plural, other {#}}}}`)
  source = around.replace("#", wanted.write(:dotted))
  translation = around.replace("#", given.write(:dotted, is_spaced: each(false, true)))
  expect compare(source, translation)
    == if wanted == given {
      none
    } else {
      Mismatch { missing: [wanted.write(:dotted)], unknown: [given.write(:dotted)] }
    }
}

test "a name with a dollar sign may have a choice, or a format with placeholders" {
  expect names(`{$n, plural, one {file} other {files}} {$total:{width}}`)
    == [`{$n}`, `{width}`, `{$total}`]
}

test "a choice is refused if its opening is damaged, whatever its arms hold" (
  kind: Kind,
  arm: List<Part>,
) {
  var written = Set<Text>()
  arms = "other \{# {write(arm, edit written, true)}}"
  damaged = each(", {kind.name}", ", {kind.name}s,", ": {kind.name},", ", {kind.name}，")
  expect compare("\{n, {kind.name}, {arms}}", "\{n{damaged} {arms}{each("}", "")}") is not none
}

test "a format may take its width from an unnamed field" {
  expect names(`{total:{}} {a}`) == [`{total}`, `{a}`] and names(`{total:{}`).is_empty()
}
