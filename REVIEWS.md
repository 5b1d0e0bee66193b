# Reviews

## 2027-01-07, at 5c9af3d
I read the code and its claims, and ran the built program in a terminal and with `--export`. I found
one small bug, which loses no translation.

These all behaved as SPEC.md, README.md and NOTES.md say:
- 6,000 random releases with renames, plural families, forms and saved reviews. Each export matched
  a separate model. Also a correction after a rename, and a message that moves back.
- Long, empty, wide and control-character ids, on screens from 80×24 down to 1×1.
- Pastes, keys typed ahead, tabs and line breaks in a draft, and undo.
- Two sessions on one review, a source replaced during a session, files cut short, a missing folder,
  a pipe for OLD, links to the inputs, and SIGTERM, SIGHUP and SIGKILL after a decision.
- 30 pairs of odd placeholders, 11 changes of number, and catalogs 100 and 101 levels deep.
- 50,000 stale messages, 300 of 3,000 words, and one of 20,000 words that was all rewritten. Opening
  and each key took under a second. Exporting 100,000 renamed families took 2 seconds.

### Bug: an export can take the place of an unsaved review, through a link
**Input.** OLD and NEW are `{"a":"A"}`, EXISTING is `{"a":"x"}`, and s.json doesn't exist yet.

    ln -s s.json link.json
    tmp/main old.json new.json existing.json s.json --export link.json

**The right answer** is a refusal with exit code 1, as `--export s.json` gets: "the export would take
the place of s.json". NOTES.md says that an export won't overwrite any of the other four files, and
the link names the review's file. Links to files that exist are refused.

**The program** prints "Exported 1 translation", exits with 0, and writes the export to s.json. The
next run, to review or to export, is then refused until she removes that file: "s.json exists and
isn't a saved review … a newer one may have saved it". The same happens the other way round, when OUT
is a link to x.json, which doesn't exist yet, and she gives `--export x.json`.

### Gaps for the owner to decide
I saw each of these. They follow the written rules, or lie outside them, but could hurt a user.

**An outdated translation is exported as approved.**
1. *A message that moves back loses its correction.* `a` has "Garder" and is renamed to `b`, where
   she corrects it to "Supprimer". The next release renames `b` to `a`. Although EXISTING has
   "Supprimer", the export has "Garder", and nothing is waiting.
2. *A fix in EXISTING stops reaching a renamed message at the first save.* With the ticket's case 1
   and the typo "Suprimer ce fichier", press `s`, and then fix the typo in EXISTING. The export still
   has the typo, though a fix to `save`, which wasn't renamed, gets through.

**A broken translation is approved.**

3. *Other styles of named placeholder can be dropped.* "Salut" is approved for
   `Hi {{ name | uppercase }}`, `Hi :name`, `Hi %name%`, `Hi %<name>s` and `Hi $USER$`, as it is for
   `Hi %s` and `Hi %1$s`. So is `Salut {name}` for `Hi ${name}`.
4. *A select's labels can be translated.* `{g, select, homme {Il} femme {Elle} other {Iel}}` is
   approved for a source with `male` and `female`, so everyone would get the `other` arm. A plural
   can also become a select, repeat a label, or lose every `#`.
5. *A stray brace or percent sign passes.* `Salut {name}}` and `Salut {{name}` are approved for
   `Hi {name}`, and `%(n)d % fait` for `%(n)d%% done`. Python refuses to fill in the first and last.

**A message is left out of the export, with no warning and 0 words waiting.**

6. *Ordinary keys can look like a family.* Of `step_one`, `step_two` and `step_other`, `step_two` is
   neither queued nor exported with `--plurals one,other`, even if she has translated it.
7. *Her extra forms are dropped.* With `--plurals one,other`, that goes for a `f_zero` or a
   `p_ordinal_many` that only she has, and for her `few` in `{"r":{"one":…,"other":…}}`. With no forms
   known, `files_few` is dropped when `files` becomes `docs` (an open question in NOTES.md).
8. *A group whose key begins with `@` is a note.* `{"@mentions":{"title":"Mentions"}}` has no message.

**Other.**

9. *An export doesn't save what it holds back.* If she only exports, and uses that file as the next
   EXISTING, a held-back list item is untranslated again. Its text is then only in her earlier file.
10. *A carried number can mislead.* "10 miles" to "20 miles" gives "16 km (20 miles)", "5 MB per
    second" to "6 MB per minute" gives "6 Mo par seconde", and "12:00 PM" to "1:00 PM" gives "à 1:00".
    Each is only a draft.
