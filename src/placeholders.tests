test "each style of placeholder is found" {
  expect names(`Hi {name}, {{ user.city }} has %(count)d and {0}`)
    == [`{name}`, `{{user.city}}`, "%(count)d", `{0}`]
  expect names(`Pay ${price} or %{share}`) == [`{price}`, `{share}`]
}

test "a format isn't part of a placeholder's name" {
  expect names(`{a, number, ::currency/EUR} {b:.2f} {c!r} {{d, date}} %(e)5.2f`)
    == [`{a}`, `{b}`, `{c}`, `{{d}}`, "%(e)f"]
}

test "other braces and percent signs are just text" {
  text = each("", `{`, `}`, `{}`, `{two words}`, `{open`, `{a:{`, "50% (or so)", "%(a)", "%%(a)s")
  expect names(text).is_empty()
}

test "the arms of a choice are text, which may have placeholders of its own" {
  expect names(`{n, plural, one {file} other {files}}`) == [`{n}`]
  expect names(`{n, plural, offset:1 =0 {{who}} other {{who} and {g, select, other {them}}}} {x}`)
    == [`{who}`, `{g}`, `{n}`, `{x}`]
}

test "order and repeats are free" {
  expect compare(`{a} to {b}`, `{b}, {b} de {a}`) is none
  expect compare(
    `{n, plural, one {a file} other {# files}}`,
    `{n, plural, one {{n} plik} few {{n} pliki} other {{n} plików}}`,
  ) is none
}

test "a placeholder that's dropped, translated or respelled is reported" {
  expect compare(`Hi {name}`, "Salut") == Mismatch { missing: [`{name}`], unknown: [] }
  expect compare("Hi", `Salut {prénom}`) == Mismatch { missing: [], unknown: [`{prénom}`] }
  expect compare(`{name}`, `{Name}`) == Mismatch { missing: [`{name}`], unknown: [`{Name}`] }
  expect compare(`{{name}}`, `{{name}`) == Mismatch { missing: [`{{name}}`], unknown: [`{name}`] }
  expect compare("%(n)s", "%(n)d") == Mismatch { missing: ["%(n)s"], unknown: ["%(n)d"] }
}

test "a choice that isn't closed is missing" {
  expect compare(`{n, plural, other {#}}`, `{n, plural, other {#}`)?.missing == [`{n}`]
}

table Fragment | text: Str {
  opening      | `{`
  closing      | `}`
  name         | "a"
  accent       | "é"
  comma        | ","
  space        | " "
  percent      | "%"
  printf       | "%(a)"
  choice       | `{n, plural,`
}

test "markup is in order, and never splits a character" (fragments: List<Fragment>) {
  text = fragments.map(fragment => fragment.text).join("")
  var at = 0
  for markup in find_markup(text) {
    expect at <= markup.start < markup.end and text.slice(markup.start, markup.end) is not none
    at = markup.end
  }
}

test "a placeholder is found whatever prose is around it" (before: Text, after: Text) {
  prose = [before, after].map(text => text.replace(`{`, "").replace("%", ""))
  expect names("{prose[0]}\{name}{prose[1]}") == [`{name}`]
}
