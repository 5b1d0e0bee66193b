# restale

A review queue for the translations that a release has left behind. It finds the messages whose
source wording changed, highlights the changed words, offers close earlier translations and checks
their placeholders before you approve one.

## Running it

    stet build
    tmp/main example/en-1.json example/en-2.json example/fr-1.json tmp/fr.review.json

The first three files are the old source text, the new source text and your translations of the old
one. Each is a flat JSON object, from a message's id to its text, and is only read. The last file is
where your work is saved, within a second of each decision. Run the same command to carry on.

| Key | What it does |
|-|-|
| `k` | Keeps your translation, and approves it for the new wording |
| `1` to `5` | Borrows that suggestion, and opens it in the editor |
| `e` | Edits your translation. Enter approves it, Esc discards the edit, and Ctrl-J starts a line |
| `d` | Defers the message until the others are done |
| `u` | Takes back your last decision |
| Up, Down, Home, End | Move through the queue |
| Page Up, Page Down | Scroll a long message and its suggestions |
| `s`, `q` | Save now, and quit |

The queue marks a message as stale (`~`), untranslated (`+`), faulty (`!`, since its translation is
blank or fails a check below), deferred (`»`) or approved (`✓`).

The saved file has `words_waiting`, and each message's status and translations, with the wording
that each was made for. Use the same file for the next release, and all of those are offered again.
To write just the approved translations, in the form that the application loads, add `--export`:

    tmp/main example/en-1.json example/en-2.json example/fr-1.json tmp/fr.review.json --export tmp/fr-2.json

## What's checked
These apply to every translation, whether it's kept, borrowed, typed or loaded. One that you approved
earlier and that fails them is faulty: it waits and isn't exported, and `e` opens its text.

- It has just the source's placeholders. `{name}`, `{$name}`, `{{name}}`, `{{- name}}`, `{{{name}}}`
  and `%(name)s` all differ, and spaces inside the braces don't matter. A placeholder may have a
  format, and one in single braces may be an ICU choice: a `plural`, `select` or `selectordinal`.
- If the source always writes `%{name}`, so does the translation. `%%` is just text, and a `%` that
  only the translation has is free.
- Each choice, at any depth, has an `other` arm.
- A `plural` or `selectordinal` has only the labels `zero`, `one`, `two`, `few`, `many`, `other` and
  `=` with a number, after any `offset:`. They needn't be the source's.
- If the source or the translation has a choice, no odd run of `'` comes directly before `{`, `}` or
  `#`, where ICU would take it for a quote. Write `d’{owner}` or `d''{owner}`.

Each of the last three is waived if the source has a choice, and has that kind of fault itself.

## Limits
- **OLD has to be the source that your existing file was translated from,** or stale translations can
  pass for approved. Merely opening a release doesn't save it, so press `s` if you decide nothing.
- The order and repeats of placeholders aren't checked, and nor is the `$` of `${name}`. `%s` and
  `%(name) d` are just text, so nothing stops you from dropping them.
- One fault in the source waives that check for the whole translation. A brace that the source
  quotes, as in `'}'`, is still read as a brace, which can waive the checks of its arms too.
- A changed number counts against a match, so "5-7 days" isn't offered for "3-4 days".
- A carried number is a draft that doesn't know what words mean. "March 5" to "April 6" gives
  "6 mars", and "12:00 PM" to "1:00 PM" gives "1:00" even on a 24-hour clock. Read it first.
- The letters and digits of `%s`, `<b>` and `&nbsp;` count as words, and Thai is counted by its spaces.
- A panic may lose the decisions since the last save.

## What's proved
Each of these holds for any input, if the call returns. That nothing panics is only tested.

**Placeholders.** A translation can be approved just if it passes the checks above, going by what the
scanner finds, and isn't blank unless its source is. A copy of the source always can. The scanner
finds just the placeholders that are written, and their percent signs, as src/syntax.stet defines
them, in any text that has no choice and no format with a `{` or `%(` inside. In a text that has one,
finding the placeholders and the choices is only tested. An odd run of apostrophes before a brace or
a `#` is found in any text. Reading a choice's labels, and which of them a plural may have, is only
tested. So are which characters count as blank, and which reason a refusal gives.

**Approvals.** A message is approved only if its latest translation is recorded as made for its
present wording, byte for byte. A loaded translation keeps the wording that the saved file gives it,
and only a text that the saved file doesn't have for that message is paired with the old source. In
the next session an approval stands if the wording is the same, and lapses if it isn't, unless the
existing file brings such a text for wording that the old and new sources share. That's for sessions
of one version: a review that an earlier one saved is checked again. Apart from an undo, only the
selected message ever changes. That the screen shows that message is only tested.

**Suggestions.** An exact match is never below an approximate one. Any message's translation of the
same wording is offered, even a removed message's, unless it's blank, was corrected, is the selected
message's current one, or gives way to five other exact matches. Each suggestion is one of your
translations, with the wording that it was for, and they're brought up to date after every move and
decision. Which approximate matches are offered, and their order, is only tested.

**Numbers.** If numbers are carried, each one that changed is the only one with its digits in the
earlier wording and in the translation, of those that are written in 0 to 9. It gets the new digits
with the translation's separators, and every other byte stays. That the named placeholders stay the
same is checked on every carry, which is given up if they don't. It's only tested where one number
ends and the next begins, that a clear case is carried at all, and that a carry is stopped by a
changed unit, sign or label, an unclear date, a code such as `MP3` or `2FA`, or digits of another
script.

**Words waiting.** The review has every message of the new source, and the count, which is the one
that's saved, is the total for all that aren't approved, deferred or not. Splitting a text into
words is only tested.

**Your translations.** Loading keeps every saved translation and every existing text that isn't
empty. A decision only adds to a message's translations, and an undo puts the message back as it was
before the latest one. The saved form has them all, even those of removed messages, reads back as it
was written, and gives them all to the next session, whatever the other three files hold by then.
Writing it to the disk is only tested.

**Files.** Only a save or an export writes a file. An export has the approved messages' translations
and no others, and is written only after its target was found to be none of the other four files.
That a save leaves alone a file that isn't this session's review is checked on every save, and tested.

## What's only tested
Besides what's named above: the highlighting, the screen and its keys, the command line, and reading
each catalog from the right file. A model follows three messages through many releases, while all
three files change. The tests also include a failing disk, a power cut, two sessions on one file and
a release of 50,000 messages.
