import ./scanner { Kind, Part, Style, write }

test "order and repeats are free" {
  expect compare(`{a} to {b}`, `{b}, {b} de {a}`) is none
  expect compare(
    `{n, plural, one {a file} other {# files}}`,
    `{n, plural, one {{n} plik} few {{n} pliki} other {{n} plików}}`,
  ) is none
}

test "a placeholder that's dropped, translated or respelled is reported" {
  expect compare(`Hi {name}`, "Salut") == Mismatch { missing: [`{name}`], unknown: [] }
  expect compare("Hi", `Salut {prénom}`) == Mismatch { missing: [], unknown: [`{prénom}`] }
  expect compare(`{name}`, `{Name}`) == Mismatch { missing: [`{name}`], unknown: [`{Name}`] }
  expect compare(`{{name}}`, `{{name}`) == Mismatch { missing: [`{{name}}`], unknown: [`{name}`] }
  expect compare("%(n)s", "%(n)d") == Mismatch { missing: ["%(n)s"], unknown: ["%(n)d"] }
}

test "a name may have an index, and a printf letter a length" {
  expect compare(`Hi {user[name]}`, "Salut")?.missing == [`{user[name]}`]
  expect compare("%(n)ld", "%(n)l")?.missing == ["%(n)d"]
}

test "a format that has a placeholder inside is a placeholder too" {
  expect compare(`{value:{width}}`, `{width}`) == Mismatch { missing: [`{value}`], unknown: [] }
}

test "a choice that isn't closed is missing" {
  expect compare(`{n, plural, other {#}}`, `{n, plural, other {#}`)?.missing == [`{n}`]
}

test "a choice that isn't closed is refused, even if its arms or its source hide that" {
  unclosed = Mismatch { missing: [], unknown: [`unclosed {n}`] }
  expect compare(`{n} files`, `{n, plural, one {{n} plik} other {{n} pliki}`) == unclosed
  expect compare("Files", `{n, plural, other {pliki`) == unclosed
}

test "a plural that has lost a comma, or had its keyword translated, is refused" {
  broken = each(`{n, plural other {# fichiers}`, `{n, pluriel, other {# fichiers}}`)
  expect compare(`{n, plural, other {# files}}`, broken) is not none
}

test "each style matches only itself, however it's spaced, even if it fills an arm" {
  (wanted, given) = (each(Style.all), each(Style.all))
  around = each("#", `{g, select, other {#}}`, `{g, select, other {{n, plural, other {#}}}}`)
  source = around.replace("#", wanted.write(:dotted))
  translation = around.replace("#", given.write(:dotted, is_spaced: each(false, true)))
  expect compare(source, translation)
    == if wanted == given {
      none
    } else {
      Mismatch { missing: [wanted.write(:dotted)], unknown: [given.write(:dotted)] }
    }
}

test "a choice is refused if its opening is damaged, whatever its arms hold" (
  kind: Kind,
  arm: List<Part>,
) {
  var written = Set<Text>()
  arms = "other \{# {write(arm, edit written, true)}}"
  damaged = each(", {kind.name}", ", {kind.name}s,", ": {kind.name},", ", {kind.name}，")
  expect compare("\{n, {kind.name}, {arms}}", "\{n{damaged} {arms}{each("}", "")}") is not none
}
