import unicode

fn translated(old_source: Text?, text: Str, source: Str) -> Message {
  Message.new("id", source, [Translation { source: old_source, text }])
}

test "a translation of the same wording is approved already" {
  expect translated(`Hi {name}`, `Salut {name}`, `Hi {name}`).status is :approved
  expect translated("", "", "").status is :approved
}

test "the smallest change to the wording makes a translation stale" {
  source = each("save", "Save.", "Save ", "Save\n", "")
  expect translated("Save", "Enregistrer", source).status is :stale
}

test "a translation of unknown wording is stale" {
  expect translated(none, "Enregistrer", "Save").status is :stale
}

test "an existing translation is held to the same checks as a new one" {
  expect translated(`Hi {name}`, `Salut {nom}`, `Hi {name}`).status is :faulty
  expect translated("Save", " ", "Save").status is :faulty
  expect Message.new("id", "Save", []).status is :untranslated
}

test "an approval is for the new wording, and the old translation is remembered" {
  var message = translated("Save", "Enregistrer", "Save all")
  message.defer()
  message.approve("Tout enregistrer")
  message.approve("Tout enregistrer")
  expect message.status is :approved and not message.is_deferred
  expect message.history == [
    Translation { source: "Save", text: "Enregistrer" },
    Translation { source: "Save all", text: "Tout enregistrer" },
  ]

  // Even going back to the first wording needs another look.
  expect Message.new("id", each("Save", "Save it all"), message.history).status is :stale
}

test "a text that's blank or has other placeholders is refused" {
  var message = translated(`Hi {name}`, `Salut {name}`, `Hi {user}`)
  expect message.approve(each("", " \u{a0}\n", "\u{200b}", "\u{feff}")) fails :blank
  expect message.approve(`Salut {name}`) fails :mismatch(_)
  expect message.status is :stale
}

test "a direction mark that's left over from a deleted text isn't a translation" {
  expect translated("Save", "\u{200f}", "Save").status is :faulty
}

test "no invisible character is a translation, but any may be part of one" {
  for code in 0..=0x10ffff {
    char = Char.of(u32(code)) else continue
    if unicode.is_default_ignorable(char) or unicode.category(char) is :control | :space_separator {
      expect refusal("Save", "{char} {char}") == :blank and refusal("Save", "{char}…") is none
    }
  }
}

test "only a message that's waiting can be deferred" {
  var waiting = translated("a", "x", "b"), approved = translated("a", "x", "a")
  waiting.defer()
  approved.defer()
  expect waiting.is_deferred and waiting.is_waiting() and not approved.is_deferred
}

// What comes just before a placeholder. A pair of percent signs is just text.
table Lead | text: Str | is_percent: Bool {
  nothing  | ""        | false
  percent  | "%"       | true
  apart    | "% "      | false
  pair     | "%%"      | false
  three    | "%%%"     | true
}

// The ways to use the placeholder `{a}`, with `@` for its lead.
table Use | text: Str {
  plain   | `@{a}`
  spaced  | `@{ a }`
  format  | `@{a, number}`
  width   | `@{a:{}}`
  choice  | `@{a, plural, other {#}}`
}

type Uses = List<(Lead, Use)> where 1 <= it.size <= 3

fn with_leads(uses: Uses) -> Text {
  uses.map(((lead, use)) => use.text.replace("@", lead.text)).join(" ")
}

test "a percent sign is needed each time, just if the source has it each time" (
  source: Uses,
  translation: Uses,
) {
  around = each(`@ {b}`, `%{b} @`, `{b, select, other {@}}`)
  (is_needed, is_kept) =
    (source.all(use => use.0.is_percent), translation.all(use => use.0.is_percent))
  found =
    refusal(around.replace("@", with_leads(source)), around.replace("@", with_leads(translation)))
  expect (found is none) == (is_kept or not is_needed)
}

test "a percent sign before any other style of placeholder is free" {
  placeholder = each(`{$n}`, `{{n}}`, `{{- n}}`, `{{{n}}}`)
  expect refusal("%{placeholder} bitti", "{placeholder}% done") is none
}

table Label  | text: Str     | suits_plural: Bool {
  zero       | "zero"        | true
  one        | "one"         | true
  two        | "two"         | true
  few        | "few"         | true
  many       | "many"        | true
  other      | "other"       | true
  exact      | "=12"         | true
  decimal    | "=-1.5"       | true
  translated | "autre"       | false
  capital    | "Other"       | false
  longer     | "others"      | false
  paired     | "one other"   | false
  comma      | ",other"      | false
  nbsp       | "\u{a0}other" | false
  empty      | ""            | false
  bare       | "1"           | false
  equals     | "="           | false
  spelled    | "=one"        | false
  apart      | "= 1"         | false
  cut        | "=1."         | false
}

// Places for a choice, which stands at the `@`.
table Nest  | text: Str {
  sentence  | `a @ b`
  first_arm | `{n, select, x {@} other {}}`
  other_arm | `{n, plural, one {other} other {@}}`
  before    | `@ {n, plural, other {}}`
  after     | `{n, selectordinal, other {}}@`
  format    | `{n:@}`
}

type Kind = plural | select | selectordinal
type Labels = List<Label> where it.size <= 3

test "a choice at any depth is refused just for a kind of fault that its source doesn't have" (
  nests: List<Nest>,
  kind: Kind,
  labels: Labels,
) {
  gap = each("", " ", "\n\t\u{200f}")
  offset = if kind is :select { "" } else { each("", "offset:1 ", " offset: 10 ") }
  all_labels = labels + if each(false, true) { [Label.other] } else { [] }
  arms = all_labels.map(label => "{gap}{label.text}{gap}\{x}").join("")
  var text = "\{n, {kind.name},{offset}{arms}{gap}}"
  for nest in nests { text = nest.text.replace("@", text) }

  (source_arms, excuses_no_other, excuses_label) = each(
    (`other {}`, false, false),
    (`one {}`, true, false),
    (`uno {} other {}`, false, true),
    (`uno {}`, true, true),
  )
  has_other = all_labels.has(:other)
  has_right_labels = kind is :select or labels.all(label => label.suits_plural)
  expect (refusal("\{n, plural, {source_arms}}", text) is none)
    == ((has_other or excuses_no_other) and (has_right_labels or excuses_label))
  expect refusal(text, text) is none
}

test "a choice that has lost its comma and all its arms isn't taken for a format" {
  kind = each(Kind.all).name
  text = "\{n, {kind}{each("", " ", " other", ": # fichiers")}}"
  expect refusal(`{n, plural, other {#}}`, text) == :broken_choice(:no_other("{kind} \{n}"))
}

test "an offset only starts a plural, and nothing follows its last arm" {
  broken = each(
    `{n, plural, one {} offset:1 few {} other {}}`,
    `{n, plural, offset: one {} other {}}`,
    `{n, plural, offset:1 offset:1 one {} other {}}`,
    `{n, select, offset:1 other {}}`,
    `{n, plural, other {#} fichiers}`,
    `{n, plural, other {#} one}`,
  )
  expect refusal(`{n, plural, other {#}}`, broken) is not none
}

// Places for some apostrophes, which stand at the `@`.
table Spot      | text: Str                          | has_choice: Bool | is_before_sign: Bool {
  slot          | `d@{n}`                            | false            | true
  number_sign   | `{n} @#1`                          | false            | true
  word          | `l@été {n}@`                       | false            | false
  slot_in_arm   | `{n, select, other {d@{n}}}`       | true             | true
  count_in_arm  | `{n, plural, other {d@# x}}`       | true             | true
  end_of_arm    | `{n, plural, other {# po@}}`       | true             | true
  before_choice | `@{n, plural, other {#}}`          | true             | true
  after_choice  | `{n, plural, other {#}} d@{n}`     | true             | true
  word_in_arm   | `{n, plural, other {l@a @ {n}@.}}` | true             | false
}

test "an odd run of apostrophes before a sign is refused beside a choice, unless the source quotes" {
  (source_spot, source_count) = (each(Spot.all), each(0..=3))
  source = source_spot.text.replace("@", "'".repeat(source_count))
  is_excused = source_spot.has_choice and source_spot.is_before_sign and source_count % 2 == 1
  for spot in Spot.all {
    for count in 0..=5 {
      text = spot.text.replace("@", "'".repeat(count))
      is_quote =
        (source_spot.has_choice or spot.has_choice) and spot.is_before_sign and count % 2 == 1
      expect (text, refusal(source, text) is none) == (text, is_excused or not is_quote)
    }

    expect refusal(source, spot.text.replace("@", "’")) is none
  }
}
