# restale

A review queue for the translations that a release has left behind. It finds the messages whose
source wording changed, highlights the changed words, offers close earlier translations and checks
their placeholders before you approve one.

## Running it

    stet build
    tmp/main example/en-1.json example/en-2.json example/fr-1.json tmp/fr.review.json

The first three files are the old source text, the new source text and your translations of the old
one. Each is a JSON object, flat or nested, and is only read. The last file is where your work is
saved, within a second of each decision. Run the same command to carry on.

| Key | What it does |
|-|-|
| `k` | Keeps your translation, and approves it for the new wording |
| `1` to `5` | Borrows that suggestion, and opens it in the editor |
| `e` | Edits your translation. Enter approves it, Esc discards the edit, and Ctrl-J starts a line |
| `d` | Defers the message until the others are done |
| `u` | Takes back your last decision |
| Up, Down, Home, End | Move through the queue |
| Page Up, Page Down | Scroll a long message and its suggestions |
| `s`, `q` | Save now, and quit |

The queue marks a message as stale (`~`), untranslated (`+`), faulty (`!`, since its translation is
blank or fails a check below), deferred (`»`) or approved (`✓`). An id that doesn't fit loses its
beginning, as in `…digest.title`. With fewer than 7 rows or 18 columns, the screen says that the
terminal is too small, and you can't decide anything. You can still quit, and a draft waits for you.

Once a session has saved, leaving it looks at the file again. If it was removed, it's written again.
If it was replaced, as by a checkout, it's left alone: `q` stays and says "Not saved", and Ctrl-C
leaves and prints your approvals.

The saved file has `words_waiting`, and each message's status and translations, with the wording
that each was made for. Use the same file for the next release, and all of those are offered again.
To write just the approved translations, in the form that the application loads, add `--export`:

    tmp/main example/en-1.json example/en-2.json example/fr-1.json tmp/fr.review.json --export tmp/fr-2.json

An export is refused if it would take the place of one of the four files, or of any other saved
review, even through a link. Any other file is replaced.

## When the existing file changes
A text that's new in the existing file becomes the message's current translation, unless that would
replace one for the new wording with one for other wording. If the file then goes back to an earlier
text for the same wording, as when a commit is reverted, that text is current again. The withdrawn
one is kept, and the saved review marks such texts with `from_existing`.

A translation that you approved yourself, even just with `k`, stands against any text that the review
already has for that message.

## Renamed messages
In the example, `file.delete` has become `trash.confirm` with the same wording, so it's approved
already, and the screen says "Renamed from file.delete". A message is renamed when:

- its new id is in the new source and not the old,
- its old id is in the old source and not the new,
- the two have the same wording, byte for byte, and
- no other id that came or went has that wording.

Once your plural forms are known, both sources have those forms. A form is then compared only with
the same form of other families, and an ordinary message only with ordinary ones.

A renamed message takes over your translation from its old id, in the review and in an export. One
that was stale or faulty still is. The old id keeps its translations, as any removed message does,
and its deferral ends. Taking over isn't a decision: there's nothing to undo, and it's written at the
next save.

**These renames aren't followed.** The old id's translation is still kept, and is offered if its
wording is close enough.

- The wording changed too, even by a space or a full stop.
- Several ids went with that wording, or several came, as when messages are merged or split.
- The old id is still in the new source, or the new id was in the old one, even with other wording.
  That covers a copied message, two that swap ids, and items that shift within a list.
- The new id has a translation of its own, existing or saved, however stale. So a message that moves
  back to an earlier id gets the translation that it had there. If the existing file already uses
  the new id, its text has no known wording, and is stale until you keep it.
- The id went in one release and came in a later one, since only OLD and NEW are compared.
- With your forms known, a form became an ordinary message or another form, or the reverse. A form
  that your language lacks stays at its old id.
- With no forms known, a form that the sources lack, such as `files_few`, stays at its old id, and
  there's no warning. Give `--plurals` with those two sources, and it follows.

## Nested catalogs, notes and plural keys
This is example/nested/en-2.json:

    {
      "file": {
        "save": "Save",
        "@save": {"description": "A verb, on a button"},
        "count_one": "{{count}} file",
        "count_other": "{{count}} files"
      },
      "tips": ["Drag a file", "Press Enter"]
    }

To review it for Polish, give that language's plural forms:

    tmp/main example/nested/en-1.json example/nested/en-2.json example/nested/pl-1.json tmp/pl.review.json --plurals one,few,many,other

`file.count_many` and `tips.1` are waiting. Translate the first and quit. The review remembers the
forms, so `--export tmp/pl-2.json` needs no `--plurals`. It writes this, and says that it held back
one translation, `tips.0`:

    {
      "@@locale": "pl",
      "file": {
        "save": "Zapisz",
        "count_one": "{{count}} plik",
        "count_few": "{{count}} pliki",
        "count_many": "{{count}} plików",
        "count_other": "{{count}} pliku"
      }
    }

**Ids.** A message's id is its keys and list positions, from 0, joined by dots. The id alone
identifies it, so the three files may differ in shape. A file is refused if it gives one id twice,
or has a number, a boolean or null for a text.

**Notes.** A key that begins with `@@`, or begins with `@` and holds an object, isn't a message. The
`description` in the new source's `@save` is shown with the `save` beside it, and isn't wording.

**Plural keys.** The forms are `zero`, `one`, `two`, `few`, `many` and `other`, and your list has to
have `other`. Giving it again replaces the saved one, from the next save.

- A family is the texts `X_one` and `X_other` in one object of a source, with any other forms of `X`
  there, unless `X` ends in `_ordinal`.
- It has a message for each of your forms, and `X_zero` too if the source has it. They run from
  `zero` to `other`, where its first key was. Each is reviewed by itself.
- A form's wording, old or new, is the source's text for that key, or else its `X_other`, and then
  the screen says so.
- A form that your language lacks isn't queued, counted or exported, but its translations are kept.
- With no forms known, every key is an ordinary message. You're warned, on opening and on exporting,
  if the existing file has a form that a family of the new source lacks.

**The export** has the new source's shape, order and spelling of keys. It leaves out what's waiting,
and any object that this leaves empty. A list is held back until every message inside it is
approved, since a gap would shift the rest. It begins with the existing file's top-level `@@locale`,
if that has one, and has no other note.

## What's checked
These apply to every translation, whether it's kept, borrowed, typed or loaded. One that you approved
earlier and that fails them is faulty: it waits and isn't exported, and `e` opens its text.

- It has just the source's placeholders. `{name}`, `{$name}`, `{{name}}`, `{{- name}}`, `{{{name}}}`
  and `%(name)s` all differ, and spaces inside the braces don't matter. A placeholder may have a
  format, and one in single braces may be an ICU choice: a `plural`, `select` or `selectordinal`.
- If the source always writes `%{name}`, so does the translation. `%%` is just text, and a `%` that
  only the translation has is free.
- Each choice, at any depth, has an `other` arm.
- A `plural` or `selectordinal` has only the labels `zero`, `one`, `two`, `few`, `many`, `other` and
  `=` with a number, after any `offset:`. They needn't be the source's.
- If the source or the translation has a choice, no odd run of `'` comes directly before `{`, `}` or
  `#`, where ICU would take it for a quote. Write `d’{owner}` or `d''{owner}`.

Each of the last three is waived if the source has a choice, and has that kind of fault itself.

## Limits
**An outdated or wrong translation can be exported as approved.**
- **OLD has to be the source that your existing file was translated from,** or stale translations can
  pass for approved. Merely opening a release doesn't save it, so press `s` if you decide nothing.
- Nothing checks that the review and the existing file are in the same language. Give the wrong one,
  and the export mixes the two.
- A new text in the existing file replaces even your own translation, with no warning, and even if a
  tool has just filled in the source's wording. Emptying a text there doesn't withdraw it.
- A text that you had corrected can come back, if the existing file replaces your correction and is
  then reverted.
- **A review that an earlier version saved doesn't say where its texts came from,** so they all count
  as yours. If a bad text is current in it, reverting the existing file doesn't withdraw that, and you
  have to correct it with `e`. Later changes can be taken back.
- Once a renamed message has been saved, a fix or a revert under its old id in the existing file no
  longer reaches it. One that moves back to an earlier id gets the translation that it had there,
  without your later corrections.

**A broken translation can be approved.**
- Other styles of placeholder are just text, so nothing stops you from dropping them: `%s`, `%1$s`,
  `%(name) d`, `:name`, `%name%`, `$USER$`, `{{ name | upper }}`, `{{first name}}`, `$t(app)` and tags
  such as `<0>`.
- The order and repeats of placeholders aren't checked, and nor is the `$` of `${name}`, or a stray
  brace or percent sign, as in `{name}}`.
- A format can be translated or lost, as in `{n, nombre}` for `{n, number}`.
- A select's labels can be translated, and text outside its arms passes. A plural can become a select,
  repeat a label, or lose its `#`, its `offset:` or a placeholder from just one arm.
- With no choice in the message, `d'{owner}` passes, though ICU would take it for a quote.
- One fault in the source waives that check for the whole translation. A brace that the source
  quotes, as in `'}'`, is still read as a brace, which can waive the checks of its arms too.

**A message can be left out of the export, with no warning and no words waiting.**
- Only i18next's suffixes make a family, and not `_plural` or `_0`. Nor does `X_other` alone, as in a
  Japanese source, so your other forms of it are left out. So is an `X_zero` that's in neither the
  source nor your forms, and ordinals get no forms beyond the source's.
- Ordinary keys can look like a family. Of `step_one`, `step_two` and `step_other`, `step_two` is left
  out unless your forms have `two`.
- Nothing checks that the forms you give are your language's, and once they're known, there's no
  warning of one that's left out.
- A group whose key begins with `@`, such as `@mentions`, is taken for a note.

**Work can be lost.**
- There's no redo. `d` on a deferred message, or `k` on one that you've already approved, isn't a
  decision, so `u` then takes back the decision before it.
- An export doesn't save the review. If you only export, and use that file as the next existing one,
  it lacks what was held back.
- Ctrl-Z stops the program before it saves, so an export in the meantime may lack your last second's
  decisions. A panic may lose the decisions since the last save.
- A review that's no longer JSON, as with a merge's conflict markers, isn't known for one, so an export
  to it replaces it. So does an export to a review that's first saved at that very moment.

**Other limits.**
- A carried number is a draft that doesn't know what words mean. "March 5" to "April 6" gives
  "6 mars", and "12:00 PM" to "1:00 PM" gives "1:00" even on a 24-hour clock. An amount that you
  converted stays as it was. If you spelled the number out, other digits can be changed in its place,
  as in "3D" or a link. Read it first.
- A changed number counts against a match, so "5-7 days" isn't offered for "3-4 days".
- The letters and digits of `%s`, `<b>` and `&nbsp;` count as words, and Thai is counted by its spaces.
- A catalog has to be an object at its top, under 1 GiB, and at most 100 levels deep outside its
  notes.
- An item that's inserted in a list changes the ids of those after it, so they have to be reviewed.
  Their translations are offered as exact matches.
- A form has to have its own wording's placeholders, so if `X_one` is "One file", its translation
  can't use `{{count}}`, even in a language whose `one` covers 21.
- A form such as `X_few` that an earlier version saved has no known wording, so it's stale until you
  keep it. An earlier version can't open a review that remembers your forms, or has `from_existing`.

## What's proved
Each rule below is proved for any input, apart from what it calls only tested. That the program never
panics or hangs is only tested too.

The rules share one gap. Before a review starts, the catalogs are read and fitted to your plural
forms. **It's only tested that every message comes through that step,** with the right id, old
wording, new wording and place in the file. The proofs take those as given.

**Placeholders.**
- A translation can be approved if, and only if, it passes the checks under "What's checked" and
  isn't blank. A blank source may have a blank translation, and a copy of the source always passes.
- Every placeholder in one of the listed styles is found, with any `%` before it, and nothing else is
  taken for one (src/syntax.stet defines the styles). Other styles, such as `{{ name | upper }}`,
  `:name` and `%name%`, are just text, so nothing stops you from dropping them.
- An odd run of apostrophes before a brace or a `#` is always found.
- Only tested: finding the placeholders and choices in a text that has a choice, or has a format with
  `{` or `%(` inside. So are reading and judging a choice's labels, which characters count as blank,
  and which reason a refusal gives.

**Approvals.**
- A message is approved only if its latest translation was made for its present wording, byte for
  byte.
- A saved translation keeps the wording that it was saved with. A text in the existing file counts as
  made for the old wording, unless the saved review already has that text for that message.
- In the next session, an approval stands if the wording is the same, and lapses if it isn't. There
  are three exceptions. A new text in the existing file takes over if OLD and NEW have the same
  wording. The existing file can take back a change of its own. And a review from an earlier version
  of this program has to pass today's checks.
- What you approve is recorded as yours, and no text that the saved review already has for that
  message displaces it.
- If the current translation came from the existing file, and that goes back to a text that was saved
  for the same wording, that text is current again. An empty text there usually means "not
  translated", and is an exception.
- Apart from an undo, only the selected message ever changes. That it's the one on the screen is only
  tested.

**Renames.**
- A message counts as renamed if, and only if, it meets the four conditions. No two come from one id.
- A message starts with another id's translations only if it was renamed from that id. It gets them
  all if your files have nothing for its new id, each with the wording that it was made for.
- A message that has a translation of its own keeps it, and takes over none.
- Only tested: which messages and forms are compared once your forms are known, and naming the old id.

**Suggestions.**
- An exact match is never below an approximate one.
- Every translation of the same wording is offered, even a removed message's. The exceptions are one
  that's blank, one that was corrected or withdrawn in that message, the selected message's current
  one, and any beyond five exact matches.
- Each suggestion is one of your translations, perhaps with numbers carried, and has the wording that
  it was made for. The list is brought up to date after every move and decision.
- Only tested: which approximate matches are offered, and their order.

**Numbers.**
- A changed number is carried only if its digits, in 0 to 9, appear as a number just once in the
  earlier wording and once in the translation.
- It gets the new digits with the translation's separators, and every other byte stays.
- That the named placeholders stay the same is checked on every carry, which is given up if they don't.
- Only tested: where one number ends and the next begins, and that a clear case is carried at all. So
  is stopping for a changed unit, sign or label, an unclear date, a code such as `MP3` or `2FA`, or
  digits of another script.

**Words waiting.** The count, which is also the one that's saved, covers every message that isn't
approved, deferred or not. Splitting a text into words is only tested.

**Plural keys.**
- Once your forms are known, every family of the new source, at any depth, has a message for each of
  them, which is either approved or counted as waiting. The saved review has your forms.
- Only tested: the forms' order, the source's `X_zero`, leaving out a form that you lack, the warning,
  and refusing a source only when it uses a form's key or id for something else.

**Your translations.**
- Loading keeps every saved translation, and every existing text that isn't empty.
- A decision only adds to a message's translations, and an undo puts the message back as it was.
- The saved review has them all, even those of removed messages. It reads back as it was written, and
  the next session gets them all, whatever the other three files hold by then.
- Only tested: writing it to the disk.

**The export.**
- Each approved translation is at its message's place, even in a list, unless that list has a message
  that's waiting. The export has no other text.
- The file is JSON that holds just that. If it begins with `@@locale`, this is only tested.
- Only tested: the order of keys, which empty objects are left out, and the counts that are printed.

**Files.**
- Only a save or an export writes a file.
- Every export first checks that its target is none of the other four files, and isn't a saved review.
  That those checks know a review, and follow links to a file that's missing, is only tested.
- The "Saved" of `s`, and the one on leaving, each follow a save of their own. That has either written
  the file, or read it and found the last save still there. It's only tested that every way of leaving
  does so, that `q` stays if it fails, and that your approvals are then printed.
- Every save first checks that it replaces only this session's review. That check is only tested.

## What's only tested
Besides what's named above: the highlighting, the screen and its keys, that paging reaches every line
at any size, the command line, and reading each catalog from the right file, with its shape, ids and
notes. A model follows three messages through many releases, while they move, all three files change
and the existing one changes back. Others follow a nested catalog while its shape and the plural forms
change, and while its keys move. The tests also include a failing disk, a power cut, two sessions on
one file, a review that's replaced or removed during a session, a release of 50,000 messages and a
nested export of 140,000, before and after they all move.
