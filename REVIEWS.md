# Reviews
The four bugs below, and gap 22, have since been fixed. The other gaps stand, and README.md gives them
as limits.

## 2027-01-07, at 5c9af3d
I read the code and its claims, and ran the built program in a terminal and with `--export`. I found
one small bug, which loses no translation.

These all behaved as SPEC.md, README.md and NOTES.md say:
- 6,000 random releases with renames, plural families, forms and saved reviews. Each export matched
  a separate model. Also a correction after a rename, and a message that moves back.
- Long, empty, wide and control-character ids, on screens from 80×24 down to 1×1.
- Pastes, keys typed ahead, tabs and line breaks in a draft, and undo.
- Two sessions on one review, a source replaced during a session, files cut short, a missing folder,
  a pipe for OLD, links to the inputs, and SIGTERM, SIGHUP and SIGKILL after a decision.
- 30 pairs of odd placeholders, 11 changes of number, and catalogs 100 and 101 levels deep.
- 50,000 stale messages, 300 of 3,000 words, and one of 20,000 words that was all rewritten. Opening
  and each key took under a second. Exporting 100,000 renamed families took 2 seconds.

### Bug: an export can take the place of an unsaved review, through a link
**Input.** OLD and NEW are `{"a":"A"}`, EXISTING is `{"a":"x"}`, and s.json doesn't exist yet.

    ln -s s.json link.json
    tmp/main old.json new.json existing.json s.json --export link.json

**The right answer** is a refusal with exit code 1, as `--export s.json` gets: "the export would take
the place of s.json". NOTES.md says that an export won't overwrite any of the other four files, and
the link names the review's file. Links to files that exist are refused.

**The program** prints "Exported 1 translation", exits with 0, and writes the export to s.json. The
next run, to review or to export, is then refused until she removes that file: "s.json exists and
isn't a saved review … a newer one may have saved it". The same happens the other way round, when OUT
is a link to x.json, which doesn't exist yet, and she gives `--export x.json`.

### Gaps for the owner to decide
I saw each of these. They follow the written rules, or lie outside them, but could hurt a user.

**An outdated translation is exported as approved.**
1. *A message that moves back loses its correction.* `a` has "Garder" and is renamed to `b`, where
   she corrects it to "Supprimer". The next release renames `b` to `a`. Although EXISTING has
   "Supprimer", the export has "Garder", and nothing is waiting.
2. *A fix in EXISTING stops reaching a renamed message at the first save.* With the ticket's case 1
   and the typo "Suprimer ce fichier", press `s`, and then fix the typo in EXISTING. The export still
   has the typo, though a fix to `save`, which wasn't renamed, gets through.

**A broken translation is approved.**

3. *Other styles of named placeholder can be dropped.* "Salut" is approved for
   `Hi {{ name | uppercase }}`, `Hi :name`, `Hi %name%`, `Hi %<name>s` and `Hi $USER$`, as it is for
   `Hi %s` and `Hi %1$s`. So is `Salut {name}` for `Hi ${name}`.
4. *A select's labels can be translated.* `{g, select, homme {Il} femme {Elle} other {Iel}}` is
   approved for a source with `male` and `female`, so everyone would get the `other` arm. A plural
   can also become a select, repeat a label, or lose every `#`.
5. *A stray brace or percent sign passes.* `Salut {name}}` and `Salut {{name}` are approved for
   `Hi {name}`, and `%(n)d % fait` for `%(n)d%% done`. Python refuses to fill in the first and last.

**A message is left out of the export, with no warning and 0 words waiting.**

6. *Ordinary keys can look like a family.* Of `step_one`, `step_two` and `step_other`, `step_two` is
   neither queued nor exported with `--plurals one,other`, even if she has translated it.
7. *Her extra forms are dropped.* With `--plurals one,other`, that goes for a `f_zero` or a
   `p_ordinal_many` that only she has, and for her `few` in `{"r":{"one":…,"other":…}}`. With no forms
   known, `files_few` is dropped when `files` becomes `docs` (an open question in NOTES.md).
8. *A group whose key begins with `@` is a note.* `{"@mentions":{"title":"Mentions"}}` has no message.

**Other.**

9. *An export doesn't save what it holds back.* If she only exports, and uses that file as the next
   EXISTING, a held-back list item is untranslated again. Its text is then only in her earlier file.
10. *A carried number can mislead.* "10 miles" to "20 miles" gives "16 km (20 miles)", "5 MB per
    second" to "6 MB per minute" gives "6 Mo par seconde", and "12:00 PM" to "1:00 PM" gives "à 1:00".
    Each is only a draft.

## 2027-01-07, second review, at 46c694d
The code is the same, so I looked where the review above didn't. I ran the built program in a
terminal and with `--export`, and found three bugs. The bug and the gaps above aren't repeated.

These all behaved as SPEC.md, README.md and NOTES.md say:
- 500 screens of random suggestions. Their order, their percentages and the words waiting matched a
  separate model. Also 55 changes of number, and 15 odd changes to highlight.
- Typing and pasting Persian, Hindi, Thai, Japanese, emoji, no-break spaces and direction marks.
  Editing a text with control characters, or of 100,000 letters. The editor's own undo.
- A saved review that's a link, is private, has a byte-order mark and CRLF, or repeats an id.
  Exporting during a session, and closing the terminal just after a decision.
- Over 30 odd command lines and files, such as options first, hard links, UTF-16, Latin-1 and a
  note that's 500,000 levels deep. Also `LANG=C`, `NO_COLOR` and `TERM=vt100`.
- Messages of 30,000 Chinese characters, 70,000 lines or 5,000 placeholders, and 50,000 messages that
  are all alike. The slowest was 5,000 similar texts of 400 words, at about 1.5 seconds a move.

### Bug 1: quitting says "Saved" when the file no longer has her work, which is then lost
**Input.** OLD is `{"a":"Save"}`, NEW is `{"a":"Save","b":"Open"}`, and EXISTING is
`{"a":"Enregistrer"}`. Press `s`, and copy s.json to before.json. Translate `b` as "Ouvrir", and wait
two seconds. Copy before.json over s.json, as `git checkout` or a sync tool might. Press `q`.

**The right answer** is what she gets if she presses `s` first: "Not saved: … it has changed since it
was read", and Ctrl-C prints her approvals. The session has the only copy of "Ouvrir", and rule 6 says
that none of her translations is lost.

**The program** prints "Saved s.json. 0 words waiting in 0 messages." and exits with 0. The file has no
translation of `b`, and an export has 1 word waiting. Ctrl-C prints the same, and not her approvals.
If s.json was removed instead, `q` says "Saved s.json." and there's no such file.

### Bug 2: a change that's taken back in EXISTING is still exported as approved
**Input.** OLD and NEW are `{"a":"Delete"}`, and EXISTING is `{"a":"Supprimer"}`. Open it, press `s`
and quit. A bad commit makes EXISTING `{"a":"Garder"}`. Open it, press `s` and quit. (A decision on any
other message saves too.) The commit is reverted, so EXISTING is `{"a":"Supprimer"}` again. Export.

**The right answer** is `{"a":"Supprimer"}`, or at least to ask her. The wording never changed, she
made no decision on `a`, and NOTES.md says that an existing translation of unchanged wording counts as
approved. Its rule for a text that both files have says only which wording that text was for.

**The program** exports `{"a":"Garder"}`, with 0 words waiting and no warning. The screen shows
"Garder" as approved, and says "No earlier translation is close", though she never corrected
"Supprimer". If the bad commit broke a placeholder, the message stays faulty after the revert and is
left out of the export, even if she had approved the good text herself.

### Bug 3: in a short terminal, paging skips lines of the wording
**Input.** OLD and EXISTING are `{}`, and NEW has one message of ten lines, `Line 1\nLine 2\n…Line 10`.
At 80×12, as in an editor's terminal panel, press `e`, then Page Down to the end and Page Up to the top.

**The right answer** shows every line on the way. She approves the wording that she saw, and these
keys are the only way to read the rest of it.

**The program** shows lines 1–3, 6–8 and none of them, and then 7–9, 2–4 and 1–3. Lines 5 and 10 never
appear. Lines are also skipped at 80×16 with a draft of five lines, and at 80×9 with no draft. At
80×24 none was.

### More gaps for the owner to decide
I saw each of these. They follow the written rules, or lie outside them, but could hurt a user.

**A wrong translation is exported as approved.**

11. *Another language's review is accepted.* With German as EXISTING and her French review as OUT, the
    export mixes the two, although the `@@locale`s differ. After one save, German texts are in the
    French export too, and giving the French file again doesn't mend that (bug 2).
12. *Looking at a release without saving can hide a change,* as README.md warns. "Keep" becomes
    "Delete", and she opens it and quits. With that release as the next OLD and the same EXISTING,
    "Garder" is approved for "Delete".
13. *EXISTING overrules her without a word.* If a tool fills it with the source's English, that replaces
    the translation that she approved. A single space there makes the message faulty, and hers isn't
    offered. Yet emptying a wrong text in EXISTING doesn't withdraw it, once it has been saved.

**A broken translation is approved.**

14. *A select isn't checked for text outside its arms.* `{g, select, male {Il} other {Iel} a aimé}` passes,
    as do an arm with no label and a comma between arms. None of them is valid ICU.
15. *A format can be translated or lost.* `{n, nombre}` passes for `{n, number}`, and `{n, pluriel}` for
    a whole plural. A plural can also lose its `offset:1`, or lose a placeholder from just one arm.
16. *A name with a space is just text.* "Salut" passes for `Hi {{first name}}`, and
    `Salut {name} {nom complet}` for `Hi {name}`. Tags such as `<0>…</0>` and `$t(app)` can be dropped too.
17. *An apostrophe can still hide a placeholder from ICU.* `Fichier d'{owner}` passes if there's no
    choice, or if the source quotes anything. A source with `'}'` in an arm lets `un` and `autre` pass
    as labels.

**Plural forms.**

18. *A source with only `X_other` has no family.* That's how a Japanese or Chinese source is written. Her
    `f_one` is left out of the export, with no warning and 0 words waiting, even with `--plurals one,other`.
19. *A right translation can't be approved.* If `f_one` is "One file", the Russian `{{count}} файл` is
    refused, though that form also covers 21. So is a Latvian `f_zero` with `{{count}}` for "No files".

**Other.**

20. *Undo can pass over what the screen called a decision.* She defers `a`, translates `b`, presses `d` on
    `a` again, and reads "Deferred a." Then `u` takes back `b`, whose text is gone, since there's no
    redo. It's the same after `k` on an approved message.
21. *Ctrl-Z stops the program before it saves.* An export in the meantime lacks the last second's
    decisions. They're saved on `fg`, or when the terminal closes.
22. *An export overwrites any other saved review,* such as another language's, without asking.
23. *If her translation spells a number out, other digits can be changed in its place.* "3" to "6" turns
    "Trois modèles 3D" into "6D", and "1" to "2" turns "1日に一回" (once a day) into "2日に一回" (every two
    days). Digits in `&#39;`, `<1/>`, `$1` and a link are changed too. Each is only a draft.
