// What she's told when she tries to approve a translation, for each check.
import ./desks { Desk, catalog_with, clear_line }
import ./review { Review }

fn stale_desk(source: Str) -> Desk {
  Desk(Review.new(catalog_with("Earlier"), catalog_with(source), catalog_with("Avant")))
}

// Types a translation of `source`, and presses Enter. Returns "Approved", or else why it wasn't.
fn verdict(source: Str, text: Str) -> Text {
  var desk = stale_desk(source)
  screen = desk.press("e{clear_line}{text}\r")
  if desk.approved("a") == text { return "Approved" }
  some(:problem(notice)) = desk.app.notice else panic("she wasn't told")
  expect desk.app.draft == text and screen.words().list().join(" ").contains(notice)
  notice.trim_prefix("Not approved. ")
}

test "a name after a dollar sign or a dash is a placeholder, and isn't a word" {
  expect stale_desk(each(`Hi {$name}`, `Hi {{- name}}`)).app.review.words_waiting() == 1
  expect verdict(`Hi {$name}`, "Salut") == `Missing: {$name}.`
  expect verdict(`Hi {$name}`, `Salut {name}`) == `Missing: {$name}. Not in the source: {name}.`
  expect verdict(`Hi {$name}`, `Salut { $name }`) == "Approved"
  expect verdict(`Hi {{- name}}`, "Salut") == `Missing: {{-name}}.`
  expect verdict(`Hi {{- name}}`, `Salut {{name}}`)
    == `Missing: {{-name}}. Not in the source: {{name}}.`
  expect verdict(`Hi {{- name}}`, `Salut {{-name}}`) == "Approved"
}

test "three braces aren't two, and an arm's own brace isn't one of them" {
  expect verdict(`Hi {{{name}}}`, `Salut {{name}}`)
    == `Missing: {{{name}}}. Not in the source: {{name}}.`
  expect verdict(`Hi {{{name}}}`, `Salut {{{name}}}`) == "Approved"
  expect verdict(`{g, select, other {{name}}}`, `{g, select, other {à {name}}}`) == "Approved"
}

test "a percent sign that the source always has before a name has to stay there" {
  lost = each(`Salut {name}`, `Salut % {name}`, `%{name}, salut {name}`, `Salut %%{name}`)
  expect verdict(`Hi %{name}`, lost) == `Write %{name} each time, as the source does.`
  expect verdict(`Hi %{name}`, `Salut %{name}`) == "Approved"
}

test "a percent sign that only the translation has is free, and a dollar sign may move" {
  expect verdict(`{n}% done`, `%{n} bitti`) == "Approved"
  expect verdict(`Pay ${price}`, `Payer {price} $`) == "Approved"
}

const files = `{n, plural, one {# file} other {# files}}`

test "a plural needs an other arm and ICU's labels, though not the source's" {
  expect verdict(files, `{n, plural, one {# fichier}}`) == `The plural {n} needs an “other” arm.`
  expect verdict(files, `{n, plural, un {# fichier} other {# fichiers}}`)
    == `The plural {n} has a wrong label, “un”. Start each arm with zero, one, two, few, many, `
      + "other, or = and a number."
  polish = `{n, plural, =0 {brak} one {# plik} few {# pliki} many {# plików} other {# pliku}}`
  expect verdict(files, each(polish, `{n} ファイル`)) == "Approved"
  expect verdict(`{n, plural, one {# file}}`, `{n, plural, one {# fichier}}`) == "Approved"
}

test "a choice inside another needs an other arm of its own" {
  source = `{g, select, other {{n, plural, offset:1 other {# guests}}}}`
  text = `{g, select, female {{n, plural, offset:1 one {# invitée}}} `
    + `other {{n, plural, offset:1 other {# invités}}}}`
  expect verdict(source, text) == `The plural {n} needs an “other” arm.`
  expect verdict(source, text.replace("one", "other")) == "Approved"
}

test "an apostrophe that ICU would take for a quote is refused, but only beside a choice" {
  source = `{n, plural, other {# files of {owner}}}`
  text = `{n, plural, other {# fichiers d'{owner}}}`
  expect verdict(source, text) == `A ' just before {, } or # starts a quote. Write ’ or '' instead.`
  expect verdict(source, text.replace("'", each("’", "''"))) == "Approved"
  expect verdict(`File of {owner}`, `Fichier d'{owner}`) == "Approved"
}

test "each check applies to a translation that's kept, borrowed or loaded, and its text stays" {
  (source, text) = each(
    (`Hi {$name}`, "Salut"),
    (`Hi %{name}`, `Salut {name}`),
    (files, `{n, plural, one {# fichier}}`),
    (files, `{n, plural, un {# fichier} other {# fichiers}}`),
    (files, `{n, plural, other {d'# fichiers}}`),
  )
  var desk = Desk(Review.new(catalog_with("{source}!"), catalog_with(source), catalog_with(text)))
  expect desk.press(each("k", "1\r")).contains("Not approved.") and desk.approved("a") is none

  desk = Desk(Review.new(catalog_with(source), catalog_with(source), catalog_with(text)))
  expect desk.press("e").contains("a (faulty)") and desk.app.draft == text
  expect desk.app.review.approved_catalog().is_empty()
}
