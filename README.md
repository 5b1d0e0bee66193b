# restale

Each release of an application rewords some of its messages, and leaves their translations behind.
restale takes a translator through those messages in a terminal. It highlights the words that
changed, offers close earlier translations, and checks the placeholders, such as `{name}`, before you
approve one. Then it exports what's approved, for the application to load.

## Try it
Build the program, and open the sample release:

    stet build
    tmp/main example/en-1.json example/en-2.json example/fr-1.json tmp/fr.review.json

The four files are called OLD, NEW, EXISTING and OUT. OLD and NEW are the source text before and
after the release, and EXISTING has the translations of OLD. Those three are JSON objects, and are
only read. OUT is the review, where your work is saved. The top of the screen shows this:

     2 of 11 approved  ███████░░░░░░░░░░░░░░░░░░░░░░░░░░░░░░░░░░░  50 words waiting
    ╭ Queue ─────────────╮╭ trial.ends (stale) ────────────────────────────────────╮
    │~ trial.ends        ││ Was   Your free trial ends in 14 days.                 │
    │~ greeting          ││ Now   Your free trial ends in 30 days.                 │
    │~ theme.pick        ││                                                        │
    │~ folder.delete     ││ Yours Votre essai gratuit se termine dans 14 jours.    │
    │~ plan.price        ││ ─────────────────────────────────────────────────────  │
    │~ upload.limit      ││ 1     85% from trial.ends                              │
    │~ inbox.count       ││       Your free trial ends in 14 days.                 │
    │! share.sent        ││       Votre essai gratuit se termine dans 30 jours.    │
    │+ sync.offline      ││       Carried over: 14 → 30.                           │
    │✓ button.save       ││                                                        │
    │✓ trash.confirm     ││                                                        │

The trial has grown from 14 days to 30, and suggestion 1 has the new number already. Press `1` to
borrow it, and Enter to approve it. The screen says "Approved trial.ends." and moves on. Press `q` to
quit, and the program prints:

    Saved tmp/fr.review.json. 43 words waiting in 8 messages.

The same command would carry on where you stopped. To export, add `--export`:

    tmp/main example/en-1.json example/en-2.json example/fr-1.json tmp/fr.review.json --export tmp/fr-2.json

That prints `Exported 3 translations. 43 words waiting in 8 messages.` and writes tmp/fr-2.json:

    {
      "button.save": "Enregistrer",
      "trial.ends": "Votre essai gratuit se termine dans 30 jours.",
      "trash.confirm": "Supprimer ce fichier ? Cette action est irréversible."
    }

You approved one of these. The other two counted as approved already, because their wording hasn't
changed and they pass the checks. The last has only been renamed, from `file.delete`.

## The next release
Give the last NEW as OLD, the new source as NEW, your export as EXISTING, and **the same review** as
OUT. If the next source is en-3.json, run:

    tmp/main example/en-2.json en-3.json tmp/fr-2.json tmp/fr.review.json

The review has `words_waiting`, each message's status, and every translation with the wording that it
was made for. So what you left waiting still waits, and your earlier translations are offered again.

## The keys
| Key | What it does |
|-|-|
| `k` | Keeps your translation, and approves it for the new wording |
| `1` to `5` | Borrows that suggestion, and opens it in the editor |
| `e` | Edits your translation. Enter approves it, Esc discards the edit, and Ctrl-J starts a line |
| `d` | Defers the message until the others are done |
| `u` | Takes back your last decision |
| Up, Down, Home, End | Move through the queue |
| Page Up, Page Down | Scroll a long message and its suggestions |
| `s`, `q` | Save now, and quit |

The queue marks a message as stale (`~`), untranslated (`+`), deferred (`»`), approved (`✓`) or faulty
(`!`), which means that its translation fails a check.

Each decision is saved within a second. If saving fails, as it does when a checkout has replaced the
review, the screen says "Not saved" and `q` stays. Ctrl-C then leaves, and prints what you approved
in that session.

## What's proved, and what's only tested
The compiler proves the rules below for any input, apart from what's called only tested. The proofs
begin once the three catalogs have been read and fitted to your plural forms. **It's only tested that
every message comes through that step** with the right id, wordings, notes and place in the file.

**Placeholders.** A translation can be approved if, and only if, it passes the checks in the next
section, and a copy of the source always passes. Every placeholder in one of the listed styles is
found, with any `%` before it, and nothing else is taken for one (src/syntax.stet defines the styles).
An odd run of apostrophes before a brace or a `#` is always found. But in a text that has a choice, or
a format with `{` or `%(` inside, finding the placeholders and choices is only tested. So are reading
and judging a choice's labels, which characters count as blank, and which reason a refusal gives.

**Approvals.** A message is approved only if its latest translation was made for its present wording,
byte for byte. A saved translation keeps the wording that it was saved with, and any other text in
EXISTING counts as made for OLD's. In the next session, an approval stands if the wording is the same,
and lapses if it isn't. There are three exceptions: a new text in EXISTING takes over if OLD and NEW
have the same wording, EXISTING can take back a change of its own, and a review from an earlier
version has to pass today's checks. When EXISTING does take a change back, the earlier text is current
again, unless it's empty. No text that the review already has for a message displaces one that you
approved yourself. Apart from an undo, only the selected message ever changes, though it's only
tested that this is the one on the screen.

**Suggestions.** An exact match is never below an approximate one. Every translation of the same
wording is offered, up to five, even a removed message's. That leaves out one that's blank, one that
was corrected, replaced or withdrawn, and the selected message's current one. Each suggestion is a
translation that the review has, perhaps with numbers carried, and shows the wording that it was made
for. The list is brought up to date after every move and decision. Which approximate matches are
offered, and in what order, is only tested.

**Numbers.** A changed number is carried only if its digits, in 0 to 9, appear as a number just once
in the earlier wording and once in the translation. It gets the new digits with the translation's
separators, and every other byte stays. That the placeholders stay the same is checked on every carry,
which is given up if they don't. It's only tested where one number ends and the next begins, and that
a clear case is carried at all. So is stopping for a changed unit, sign or label, an unclear date, a
code such as `MP3`, or digits of another script.

**Words waiting.** The count that's shown and saved covers every message that isn't approved, deferred
or not. Splitting a text into words is only tested.

**Renames.** A message counts as renamed if, and only if, it meets the conditions given below, and no
two come from one id. Only a renamed message starts with another id's translations. It gets them all,
each with its wording, if your files have nothing for its new id. One that has a translation of its
own keeps it, and takes over none. Which messages are compared once your forms are known, and naming
the old id, are only tested.

**Plural forms.** Once your forms are known, the review saves them, and every family of NEW has a
message for each of them, which is either approved or counted as waiting. Their order, the source's
`X_zero`, leaving out a form that you lack, the warning, and when a source is refused are only tested.

**Keeping translations.** Loading keeps every saved translation, and every text of EXISTING that isn't
empty. A decision only adds to a message's translations, and an undo puts the message back as it was.
The saved review has them all, even those of removed messages. It reads back as it was written, and
the next session gets them all, whatever the other three files hold by then.

**Saving.** Only a save or an export writes a file. The "Saved" of `s`, and the one on leaving, each
follow a save of their own, which has either written the file or found the last save still there. The
writing itself is only tested, as is every save's check that it replaces only this session's review.
It's also only tested that every way of leaving saves, that `q` stays if that fails, and that your
approvals are then printed.

**The export.** Each approved translation is at its message's place, unless that's in a list with a
message that's waiting, and the export has no other text. The file is JSON that holds just that, which
is only tested if it begins with `@@locale`. Every export first checks that its target is none of the
other four files, and isn't a saved review. It's only tested that those checks know a review and
follow a link to a missing file. So are the order of keys, which empty objects are left out, and the
counts that are printed.

**Everything else is only tested.** That includes the highlighting, the screen and its keys, that
paging reaches every line at any size, the command line, and that the program never panics or hangs.
The tests compare many releases with separate models, while messages move, the files change and change
back, and the plural forms change. They also try a failing disk, a power cut, two sessions on one
review, a review that's replaced or removed, and releases of 50,000 and 140,000 messages. To run the
proofs and the tests, use `stet prove --thorough` and `stet test --thorough --scripts`.

## The checks on a translation
These apply to every translation, whether it's kept, borrowed, typed or loaded. One that you approved
earlier and that fails them is faulty, so it waits and isn't exported, but `e` still opens its text.

- It isn't blank, unless its source is.
- It has just the source's placeholders. `{name}`, `{$name}`, `{{name}}`, `{{- name}}`, `{{{name}}}`
  and `%(name)s` all differ, and spaces inside the braces don't matter. A placeholder may have a
  format, and one in single braces may be an ICU choice: a `plural`, `select` or `selectordinal`.
- If the source always writes `%{name}`, so does the translation. `%%` is just text, and a `%` that
  only the translation has is free.
- Each choice, at any depth, has an `other` arm.
- A `plural` or `selectordinal` has only the labels `zero`, `one`, `two`, `few`, `many`, `other` and
  `=` with a number, after any `offset:`. They needn't be the source's.
- If the source or the translation has a choice, no odd run of `'` comes directly before `{`, `}` or
  `#`, where ICU would take it for a quote. Write `d’{owner}` or `d''{owner}`.

If the source has a choice, and has one of the last three faults itself, that check is waived for the
whole translation.

## When the files change
**A new text in EXISTING** becomes the message's current translation, unless that would replace one
for the new wording with one for other wording. The review marks it with `from_existing`. If EXISTING
then goes back to an earlier text for the same wording, as when a commit is reverted, that text is
current again, and the withdrawn one is kept. Approving a text, even with `k`, makes it yours, and a
revert doesn't displace that.

**A message is renamed** if its old id is only in OLD, its new id is only in NEW, the two have the
same wording byte for byte, and no other id that came or went has that wording. Once your plural forms
are known, both sources count as having them. A form is then compared only with the same form of other
families, and an ordinary message only with ordinary ones.

A renamed message takes over the translations of its old id, so one that was stale or faulty still is.
The old id keeps them too, as any removed message does, and its deferral ends. Taking over isn't a
decision, so there's nothing to undo, and it's written at the next save.

## Nested catalogs and plural forms
A catalog may nest. A message's id is its keys and list positions, from 0, joined by dots, so the
three files may differ in shape. A key that begins with `@@`, or begins with `@` and holds an object,
is a note and not a message. The `description` in NEW's `@save` is shown with the `save` beside it,
and isn't wording.

The keys `X_one` and `X_other` in one object, with any other forms of `X` there, are a family of
plural forms, unless `X` ends in `_ordinal`. Give your language's forms with `--plurals`, choosing
from `zero`, `one`, `two`, `few`, `many` and `other`, which is required. This opens a Polish sample:

    tmp/main example/nested/en-1.json example/nested/en-2.json example/nested/pl-1.json tmp/pl.review.json --plurals one,few,many,other

`file.count_many` is waiting, though the English has no such key. That's because a family has a
message for each of your forms, and `X_zero` too if the source has it. They run from `zero` to
`other`, where the family's first key was. A form that the source lacks takes its wording from
`X_other`, and the screen says so. A form that your language lacks isn't queued, counted or exported,
but its translations are kept.

The review remembers your forms from its next save, and giving them again replaces them. Until they're
known, every key is an ordinary message, and you're warned if EXISTING has a form that a family of NEW
lacks.

An export has NEW's shape, order and spelling of keys. It leaves out what's waiting, and any object
that this leaves empty. A list is held back until all of it is approved, since a gap would shift the
rest. The only note that's exported is EXISTING's top-level `@@locale`, which comes first.

## Limits
**An outdated or wrong translation can be exported as approved.**
- **OLD has to be the source that EXISTING was translated from,** or stale translations can pass for
  approved. Merely opening a release doesn't save it, so press `s` if you decide nothing.
- Nothing checks that the review and EXISTING are in the same language. If they aren't, the export
  mixes the two.
- A new text in EXISTING replaces even your own translation, with no warning, and even if a tool has
  just filled in the source's wording. Emptying a text there doesn't withdraw it.
- A text that you had corrected can come back, if EXISTING replaces your correction and is then
  reverted.
- A review that an earlier version saved doesn't say where its texts came from, so they all count as
  yours. Reverting EXISTING doesn't withdraw one of those, and you have to correct it with `e`.
- Once a renamed message has been saved, a fix or a revert under its old id in EXISTING no longer
  reaches it. One that moves back to an earlier id gets the translation that it had there, without
  your later corrections.

**A broken translation can be approved.**
- Other styles of placeholder are just text, so nothing stops you from dropping them: `%s`, `%1$s`,
  `%(name) d`, `%<name>s`, `:name`, `%name%`, `$USER$`, `{{ name | upper }}`, `{{first name}}`,
  `$t(app)` and tags such as `<0>`.
- The order and repeats of placeholders aren't checked, and nor is the `$` of `${name}`, or a stray
  brace or percent sign, as in `{name}}`.
- A format can be translated or lost, as in `{n, nombre}` for `{n, number}`.
- A select's labels can be translated, and text outside its arms passes. A plural can become a select,
  repeat a label, or lose its `#`, its `offset:` or a placeholder from just one arm.
- With no choice in the message, `d'{owner}` passes, though ICU would take it for a quote.
- A brace that the source quotes, as in `'}'`, is still read as a brace. That can look like a fault of
  the source's, and waive the checks of its arms.

**A message can be left out of the export, with no warning and no words waiting.**
- Only i18next's suffixes make a family, and not `_plural` or `_0`. Nor does `X_other` alone, as in a
  Japanese source, so your other forms of it are left out. So is an `X_zero` that's in neither the
  source nor your forms, and ordinals get no forms beyond the source's.
- Ordinary keys can look like a family. Of `step_one`, `step_two` and `step_other`, `step_two` is left
  out unless your forms have `two`.
- Nothing checks that the forms you give are your language's, and once they're known, there's no
  warning of one that's left out.
- With no forms known, a form that the sources lack, such as `files_few`, doesn't follow a rename.
  Give `--plurals` with those two sources, and it does.
- A group whose key begins with `@`, such as `@mentions`, is taken for a note.

**Work can be lost.**
- There's no redo. `d` on a deferred message, or `k` on one that you've already approved, isn't a
  decision, so `u` then takes back the decision before it.
- An export doesn't save the review. If you only export, and use that file as the next EXISTING, it
  lacks what was held back.
- Ctrl-Z stops the program before it saves, so an export in the meantime may lack your last second's
  decisions. A panic may lose the decisions since the last save.
- An export replaces any file but the four and other reviews. That includes a review that's no longer
  JSON, as with a merge's conflict markers, and one that's first saved at that very moment.

**Some renames aren't followed,** though the old translation is kept, and is offered if it's close.
- Nothing follows if the wording changed too, even by a space, or if messages were merged or split.
- Nor does it if either id is in both sources, as when a message is copied or two swap ids. So the
  items after one that's inserted in a list have to be reviewed, from their exact matches.
- An id that goes in one release isn't matched with one that comes in a later release.
- A new id that has a translation of its own keeps that, however stale. If it's in EXISTING, it's
  stale until you keep it.
- With your forms known, nothing follows a form that becomes an ordinary message or another form, or
  the reverse. A form that your language lacks stays at its old id.

**There are some smaller limits too.**
- A carried number is a draft that doesn't know what words mean, so read it first. "March 5" to
  "April 6" gives "6 mars", and "12:00 PM" to "1:00 PM" gives "1:00" even on a 24-hour clock. An amount
  that you converted stays as it was. If you spelled the number out, other digits can be changed in
  its place, as in "3D" or a link.
- A changed number counts against a match, so "5-7 days" isn't offered for "3-4 days".
- The letters and digits of `%s`, `<b>` and `&nbsp;` count as words, and Thai is counted by its spaces.
- A catalog has to be an object at its top, under 1 GiB, and at most 100 levels deep outside its
  notes. It's refused if it gives one id twice, or has a number, a boolean or null for a text.
- In a terminal with fewer than 7 rows or 18 columns, you can't decide anything. You can still quit,
  and a draft waits for you.
- A form has to have its own wording's placeholders, so if `X_one` is "One file", its translation
  can't use `{{count}}`, even in a language whose `one` covers 21.
- A form such as `X_few` that an earlier version saved has no known wording, so it's stale until you
  keep it. An earlier version can't open a review that remembers your forms, or has `from_existing`.

NOTES.md has the finer rules, and AGENTS.md says where things are in the code.
