fn carried(before: Str, after: Str, translation: Str) -> Text? {
  if carry(before, after, translation) is :carried(text, _) { text } else { none }
}

test "a changed number is carried over" {
  expect carry("Ends in 14 days.", "It expires in 30 days!", "Finit dans 14 jours.")
    == :carried("Finit dans 30 jours.", [Change { from: "14", to: "30" }])
  expect carried("Up to 5 files", "Up to 20 files", "最大5件のファイル") == "最大20件のファイル"
}

test "numbers go by their values, wherever the translation has put them" {
  expect carried("Step 2 of 5", "Step 5 of 2", "5 中 2") == "2 中 5"
  expect carried("1 of 14 days", "2 of 14 days", "14 jours, n° 1") == "14 jours, n° 2"
}

test "the translation's own separators are kept" {
  expect carried("Pay $4.99", "Pay $12.50", "Payez 4,99 $") == "Payez 12,50 $"
  expect carried("1,000 files", "2,500 files", "1\u{202f}000 fichiers") == "2\u{202f}500 fichiers"
  expect carried("1,000 files", "500 files", "1.000 Dateien") == "500 Dateien"
}

test "part of a longer number or of a placeholder is never changed" {
  expect carried("1 of 1,000", "2 of 1,000", "1 sur 1 000") == "2 sur 1 000"
  expect carried(`{0} has 0 left`, `{0} has 7 left`, `{0} en a 0`) == `{0} en a 7`
}

test "nothing is carried if the numbers are the same" {
  expect carry("Wait 5 days", "Allow 5 days", "Attendez cinq jours") == :unchanged
  expect carry("Wait", "Stop", "Attendez 5") == :unchanged
}

test "a number is left alone if there's any doubt" {
  (before, after, translation) = each(
    ("5 of 5", "5 of 6", "5 sur 5"),  // Which 5?
    ("In 5 days", "In 6 days", "Dans 5 jours (5 j)"),
    ("In 5 days", "In 6 days", "Dans cinq jours"),
    ("In 5 days", "In 6 days", "بعد ٥ أيام"),
    ("In 5 days", "In 5 to 7 days", "Dans 5 jours"),
    ("In 5 days", "Soon", "Dans 5 jours"),
    ("Soon", "In 5 days", "Bientôt"),
    ("Up to 10 MB", "Up to 2 GB", "Jusqu'à 10 Mo"),  // The unit changed too.
    ("In 1 day", "In 2 days", "Dans 1 jour"),
    ("The 1st try", "The 2nd try", "Le 1er essai"),
    ("At -5 degrees", "At 10 degrees", "À -5 degrés"),
    ("500 files", "1,000 files", "500 Dateien"),  // How does this language write thousands?
    ("5 files kept, 3 files lost", "4 files lost, 6 files kept", "5 gardés, 3 perdus"),
    ("2 cats, 3 dogs", "4 cats, 6 dogs", "2 chats, trois chiens"),  // It's all or nothing.
  )
  expect carry(before, after, translation) == :unclear
}

test "a changed unit or currency stops a carry, even if it doesn't touch the number" {
  expect carry("Up to <b>10</b> MB", "Up to <b>2</b> GB", "Jusqu'à <b>10</b> Mo") == :unclear
  expect carry("Pay $ 5 now", "Pay € 6 now", "Payez 5 $") == :unclear
}

test "a number is carried when one wording ends at its unit, and the other goes on" {
  (was, now) = each(("", " please"), (" please", ""))
  expect carried(
    "Reply within 5 **days**{was}",
    "Reply within 7 **days**{now}",
    "Répondez sous 5 **jours**",
  ) == "Répondez sous 7 **jours**"
  expect carried(`You have 5 {unit}`, `You have 7 {unit} left`, `Vous avez 5 {unit}`)
    == `Vous avez 7 {unit}`
}

test "but not if the unit has changed, or only one wording has one" {
  expect carry(
    "Please reply within 5 **days**",
    "Please reply within 7 **weeks** now",
    "Répondez sous 5 **jours**",
  ) == :unclear
  expect carry("The limit is <b>5</b>", "The limit is <b>7</b> GB", "La limite est <b>5</b>")
    == :unclear
}

table Wrapper | opening: Str      | closing: Str {
  tag         | "<b>"             | "</b>"
  link        | `<a class="big">` | "</a>"
  emphasis    | "**"              | "**"
  brackets    | "("               | ")"
  quotes      | "“"               | "”"
  or_more     | ""                | "+"
  spaces      | " "               | "\u{a0}"
}

test "however a number is wrapped, it's carried just if its currency and unit stay" (
  wrappers: List<Wrapper>,
) {
  (was, now) = (wrapped("5", wrappers), wrapped("6", wrappers))
  (sign, other_sign) = each(("$", "€"), ("USD ", "EUR "), ("−", ""))
  before = "Pay {sign}{was} monthly from now"
  expect carried(before, "Only {sign}{now} monthly", "Payez {was}") == "Payez {now}"
  expect carry(before, "Pay {sign}{now} yearly from now", "Payez {was}") == :unclear
  expect carry(before, "Pay {other_sign}{now} monthly from now", "Payez {was}") == :unclear
}

fn wrapped(text: Str, wrappers: [Wrapper]) -> Text {
  var result: Text = text
  for wrapper in wrappers { result = "{wrapper.opening}{result}{wrapper.closing}" }
  result
}

test "however a number and its unit are wrapped, what comes after them makes no difference" (
  around_number: List<Wrapper>,
  around_unit: List<Wrapper>,
) {
  (unit, other_unit) =
    each(("days", "weeks"), ("days.", "weeks."), (`{unit}`, `{other}`), (`{{unit}}`, "days"))
  (was, now) = (wrapped("5", around_number), wrapped("7", around_number))
  (kept, changed) = (wrapped(unit, around_unit), wrapped(other_unit, around_unit))
  endings = ["", ".", " please", ", **please**", "\n(or <b>never</b>)"]
  for old_ending in endings {
    before = "Within {was} {kept}{old_ending}"
    for ending in endings {
      expect carried(before, "Within {now} {kept}{ending}", "Sous {was}") == "Sous {now}"
      expect carry(before, "Within {now} {changed}{ending}", "Sous {was}") == :unclear
    }
  }
}

test "nor does it matter if what wraps them both closes after the unit in just one wording" {
  wrappers = [each(Wrapper.all), each(Wrapper.all)].filter(wrapper => wrapper is not :or_more)
  unit = each("days", `{unit}`)
  (short, long) = (wrapped("5 {unit}", wrappers), wrapped("7 {unit} left", wrappers))
  expect carried(short, long, "Sous 5") == "Sous 7" and carried(long, short, "Sous 7") == "Sous 5"
  expect carry(short, wrapped("7 weeks left", wrappers), "Sous 5") == :unclear
}

test "a mark that's the unit, or part of it, still stops a carry" {
  (was, now) = each(("’", "”"), ("'", "\""), ("+", ""), (" A+", " A"), (" <kg/>", " <lb/>"))
  expect carry("Up to 5{was}", "Up to 7{now}", "Jusqu'à 5") == :unclear
}

test "digits that only look like the changed number are left alone" {
  (before, after, translation) = each(
    ("%s sent 2 files to %s", "%s sent 3 files to %s", "%2$s a reçu deux fichiers de %1$s"),
    ("Get 3 songs", "Get 4 songs", "Recevez trois MP3"),
  )
  expect carry(before, after, translation) == :unclear
}

test "an amount is carried only to an amount, and a code only to a code" (from: u8, step: Value) {
  amount = each("#", "#h", "%#", "%#'si", "#% off", "最大#件", "($#)")
  code = each("MP#", "<h#>", "%#$s", "%.#f", "%-#d", "%1$#d")
  was = [amount, code].map(text => text.replace("#", "{Int(from) + 2}"))
  now = [amount, code].map(text => text.replace("#", "{Int(from) + 2 + step}"))
  for source in 0..2 {
    for target in 0..2 {
      expect carried(was[source], now[source], was[target])
        == if source == target { now[target] } else { none }
    }
  }
}

test "the 2 of 2FA isn't an amount, but a number may touch its unit" {
  expect carry("You have 2 tries left", "You have 3 tries left", "Deux essais pour la 2FA")
    == :unclear
  expect carried("Up to 10 MB each", "Up to 20 MB each", "最大10MB") == "最大20MB"
  expect carried("Up to 10 MB each", "Up to 20 MB each", "10Mo chacun") == "20Mo chacun"
  expect carried("Wait 2 hours now", "Wait 3 hours now", "Attendez 2h") == "Attendez 3h"
}

// What follows a number, and the capitals that it starts with if there are two or more.
table Suffix | text: Str | capitals: Str? {
  nothing    | ""        | none
  word       | "tries"   | none
  initial    | "Mo"      | none
  letter     | "M"       | none
  accented   | "ÉÀ"      | none
  unit       | "MB"      | "MB"
  rate       | "MBps"    | "MB"
  longer     | "MBPS"    | "MBPS"
  code       | "FA"      | "FA"
}

test "digits that touch capitals are carried only if the wording has those after the same number" {
  (our_suffix, her_suffix) = (each(Suffix.all), each(Suffix.all))
  for our_gap in ["", " ", "\u{a0}"] {
    for her_gap in ["", " "] {
      // The 7 doesn't change, so its capitals neither stop a carry nor allow one.
      wording = "Get #{our_gap}{our_suffix.text}, or 7 FA"
      translation = "7XL ou #{her_gap}{her_suffix.text}"
      is_clear =
        her_gap == " " or her_suffix.capitals is none or her_suffix.capitals == our_suffix.capitals
      expect carried(
        wording.replace("#", "2"),
        wording.replace("#", "3"),
        translation.replace("#", "2"),
      ) == if is_clear { translation.replace("#", "3") } else { none }
    }
  }
}

test "a date isn't carried if its day can't be told from its month" {
  expect carry("From 1/1/2026", "From 3/1/2026", "Dès le 1/1/2026") == :unclear
}

test "a date that's carried is right, whichever of day and month she puts first" {
  (month, day, new_month, new_day) = (each(1..=3), each(1..=3), each(1..=3), each(1..=3))
  (mark, is_day_first) = (each("/", "."), each(false, true))
  written = [[month, day, 2026], [new_month, new_day, 2027]].map(date => {
    (first, second) = if is_day_first { (date[1], date[0]) } else { (date[0], date[1]) }
    "{first}{mark}{second}{mark}{date[2]}"
  })

  source_mark = each("/", ".")
  before = "{month}/{day}/2026".replace("/", source_mark)
  found = carried(before, "{new_month}/{new_day}/2027".replace("/", source_mark), written[0])
  is_clear = if month == day { new_month == new_day } else { not is_day_first }
  expect found == if is_clear { written[1] } else { none }
}

test "equal groups of an amount are carried, since their order is fixed" {
  expect carried("1,000,000 files", "2,500,000 files", "1.000.000") == "2.500.000"
  expect carried("5.5 GB", "5.6 GB", "5,5 Go") == "5,6 Go"
}

test "it's all or nothing, even if one of the numbers is in full-width digits" {
  expect carry("５ cats and 3 dogs", "６ cats and 4 dogs", "5 chats et 3 chiens") == :unclear
}

test "a number in another script stops a carry just if it changed, or could be the one" {
  script = each("٠١٢٣", "۰۱۲۳", "०१२३", "０１２３").char_list()
  (was, now, translated) = (each(1..=3), each(1..=3), each(1..=3))
  (before, after) = ("{script[was]} cats, 2 dogs", "{script[now]} cats, 7 dogs")
  is_clear = was == now and was != 2 and translated != 2
  expect carried(before, after, "2 et {script[translated]}")
    == if is_clear { "7 et {script[translated]}" } else { none }
}

test "a carry never makes a placeholder out of text" {
  (before, after) = ("1,000 files", "500 files")
  expect carry(before, after, each(`{1 000} fichiers`, "%(1,000)s")) == :unclear
  expect carried(before, after, "(1 000) fichiers") == "(500) fichiers"
}

test "a number isn't carried into an arm whose label has changed too" {
  translation = `{n, plural, =5 {5 fichiers} other {des fichiers}}`
  before = `{n, plural, =5 {5 files} other {files}}`
  expect carry(before, before.replace("5", "6"), translation) == :unclear
  expect carried("{before} in 2 days", "{before} in 3 days", "{translation} en 2 jours")
    == "{translation} en 3 jours"
}

test "each number lands in its own place" (a: u8, b: u8, new_a: u16, new_b: u16) {
  result = carry("{a} cats and {b} dogs", "{new_a} cats and {new_b} dogs", "{b} chiens, {a} chats")
  if a == new_a and b == new_b {
    expect result == :unchanged
  } else if a == b {
    expect result == :unclear
  } else {
    expect result is :carried(text, _) and text == "{new_b} chiens, {new_a} chats"
  }
}

test "nothing but the number changes" (prefix: Text, suffix: Text, from: u16, to: u16) {
  translation = "{prefix}<{from}>{suffix}"
  if carried("In {from} days", "In {to} days", translation) is some(text) {
    expect text == "{prefix}<{to}>{suffix}"
  }
}

test "any texts can be compared" (before: Text, after: Text, translation: Text) {
  _ = carry(before, after, translation)
}

type Shape = whole | decimal | thousands

// How a language writes its numbers.
table Language | point: Str | comma: Str {
  english      | "."        | ","
  german       | ","        | "."
  french       | ","        | "\u{202f}"
  swiss        | "."        | "’"
}

type Value = Int where 1 <= it <= 4  // With so few, they're often the same.

data Slot { shape: Shape, before: Value, after: Value }
type Slots = List<Slot> where it.size <= 6

fn Language.write(self, shape: Shape, value: Value) -> Text {
  match shape {
    :whole => "{value}"
    :decimal => "{value}{@point}50"
    :thousands => "{value}{@comma}000"
  }
}

// The proofs say what a carry may do. This also says when there has to be one.
test "numbers are carried whenever each that changed is the only one of its value" (
  slots: Slots,
  language: Language,
) {
  var before = "", after = "", translation = "", expected = ""
  for slot in slots {
    before.add("{Language.english.write(slot.shape, slot.before)} of \{1} and ")
    after.add("{Language.english.write(slot.shape, slot.after)} of \{1} and ")
    translation.insert(0, "%(2)s é {language.write(slot.shape, slot.before)}, ")
    expected.insert(0, "%(2)s é {language.write(slot.shape, slot.after)}, ")
  }

  changed = slots.filter(slot => slot.before != slot.after)
  is_clear = changed.all(
    slot => slots.count(other => other.shape == slot.shape and other.before == slot.before) == 1
  )
  result = carry(before, after, translation)
  if changed.is_empty() {
    expect result == :unchanged
  } else if is_clear {
    expect result is :carried(text, changes) and text == expected and changes.size == changed.size
  } else {
    expect result == :unclear
  }
}
