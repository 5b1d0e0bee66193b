# Notes

## Open questions about the spec
- **I correct EXISTING's `A` to `B`, a new `C` in EXISTING replaces that, and then EXISTING goes back
  to `A`. Which is current?** `A`, since `C` came from EXISTING and I haven't approved one since. My
  `B` is kept, but it was `C` that displaced it, and it returns only if EXISTING gives it.
- **Can a terminal be too narrow, as well as too short?** Yes, with fewer than 18 columns. Below that
  a wide letter of the wording doesn't fit, and rule 14 would be broken.

## Rules that must always hold
1. An approved translation has exactly its source's named placeholders, in a form that the
   application can fill in, by the checks that README.md lists.
2. My approval holds only for the source wording that I saw. If that changes, I'm asked again.
3. An exact earlier match always ranks above an approximate one.
4. A number is changed for me only when there's no doubt which one it is, and nothing else is.
5. The count of words waiting covers every message that isn't approved, even those that I deferred.
6. None of my translations is lost, even when a check gets stricter or a catalog's shape or my list of
   forms changes, and the files that I load are never changed.
7. A copy of the source can always be approved.
8. Every exported translation is an approved one, at just the place where the application looks for
   that message, even in a list.
9. Each plural form that I need is approved for its present wording, or is counted as waiting.
10. A translation follows a message only when there's no doubt which one was renamed.
11. A rename never replaces a translation that the new id already has.
12. The program never says that my work is saved when the file doesn't have it, and no export
    replaces a review.
13. No text in EXISTING that the review already has displaces a translation that I approved myself.
14. I can reach every line of a wording that I can approve.

## Other rules
- A catalog is an object at its top. One that repeats a key in an object is refused, even if the ids
  inside differ, since the application would see only one of them. A note's key may be repeated.
- An object or a list that has no message in the new source is exported, empty.
- The new source is refused if a plural form that I need has no place of its own, because its key
  holds an object or a list, or another key already gives its id. The old source isn't, and there an
  id that another key gives is an ordinary message.
- A description is shown only if it's a text, and only with the key that's in the same object as its
  note. A plural form that takes its wording from `X_other` doesn't take its description.
- `@@locale` is exported as the existing file has it, whatever it holds.
- `--plurals` may name a form twice. Giving it isn't a decision, so the forms are remembered only once
  the review is saved, and an export doesn't save it.
- An existing translation of a form that the old source's family lacks is recorded as made for that
  `X_other`, even if I don't need the form or no forms are known yet, so that it's approved when I do.
  With no forms known, that's only for an id that the new source doesn't have. One that an earlier
  version saved has no known wording, so it has to be reviewed.
- The warning about a form that would be left out stays on the screen until the first move or
  decision. An export prints it to standard error.
- An existing translation of unchanged wording counts as approved if it passes the same checks as a
  new one. One whose id isn't in the old source has no known wording, so it has to be reviewed.
- An empty text in the existing file means "not translated". A blank translation can be approved only
  for a blank source. Invisible characters, such as direction marks, count as blank.
- A format may have placeholders of its own, as `{total:{width}}` does, and then both count. A plural
  or select that's never closed matches only the same fault in the source. So does a format with a
  stray `{`, as in `{n, pluriel, other {# fichiers}}`, which is called malformed. A name may have
  attributes and indexes, as in `{users[0].name}`.
- Any placeholder in braces may have a format, and `{$name}` may be a choice. Only `{name}` has to
  keep its `%`, and a format or a choice on that name counts as a use of it.
- `{n, plural}` is a choice with no arms. In a `plural` or `selectordinal`, `offset:` comes only
  before the first label, a number may be negative or have a decimal point, and text after the last
  arm is a wrong label. Direction marks around a label are ignored, but a no-break space isn't.
- A refusal gives the first thing that's wrong, of these: blank, other placeholders, a lost `%`, a
  wrong label, no `other` arm, and a quoting apostrophe.
- A highlighted change shows a line break as ↵, spaces alone as ␣, and a zero-width character by its
  code, such as ‹U+200B›.
- Where the saved file and the existing file have the same text for a message, the saved file says
  which wording it was for. A text that's new in the existing file becomes the current translation,
  unless that would displace one for the new wording with one for other wording.
- If the current translation came from the existing file, and that goes back to a text that was saved
  for the same wording as the current one, that text is current again, even if it's stale or the
  message is removed. Two texts with no known wording count as having the same one. If I had approved
  the text that returns, it's mine again, so the withdrawn one can't displace it a second time.
- Approving a text that came from the existing file makes it mine, even if it counted as approved
  already. So that's a decision, which is saved and can be undone.
- A renamed message takes over its old id's earlier translations along with the current one, each
  with the wording that it was for. So one that was stale or faulty still is. An empty text in the
  existing file, or a saved entry with no translations, isn't a translation of its own.
- The screen names the old id of every renamed message, even one that took nothing over.
- The old id's deferral doesn't pass to the new one. Correcting a renamed message doesn't correct the
  old id's translation, which is still offered, as any removed message's is.
- An id that doesn't fit in the queue, the title or a suggestion's heading loses its beginning.
  Elsewhere it wraps.
- Page Up and Page Down move five rows, or as many as are shown if that's fewer. The wording always
  has a row. To leave it one, the editor and the notices are cut, and the header is hidden while I
  edit in fewer than 10 rows.
- In a terminal that's too small, only `s`, `q` and Ctrl-C do anything, and decisions are still saved.
  With a draft open, only Ctrl-C does, so that a `q` that I was typing doesn't lose it.
- The queue lists what's waiting, then what's deferred, then what's approved, which can still be
  edited. Each group is in the new source's order, and rows don't move during a session.
- A deferral lasts until the message is approved or removed. Undo reaches back to the start of the
  session.
- Words waiting are all the words of the new wording, not just the changed ones. Numbers count, and
  so does every arm of a plural. Placeholders, their formats and punctuation don't. Chinese and
  Japanese are counted by the character.
- An exact match has the same wording, byte for byte. An approximate one shares at least half of the
  two wordings' words, in order, ignoring case, and is shown as 99% at most. In a tie, the message's
  own translation comes first. A translation that was corrected or withdrawn isn't offered.
- Numbers are carried into a suggestion, never by `k`, and either all the changed ones are or none.
  Both wordings must have as many numbers, the same text between them, the same sign or currency on
  the first and the same word after the last, even past tags, brackets and emphasis. So "10 MB" isn't
  carried to "2 GB". A currency that stands apart is a symbol or three capitals. Each changed number
  must appear once in the earlier wording and once in its translation, in the digits 0 to 9, and an
  amount isn't carried into a code such as `MP3` or `%2$s`. The translation's separators are kept, and
  a new one is never guessed. Nothing is carried if a plural's label such as `=5` has changed, if a
  date's equal day and month come apart, or if it would change the translation's placeholders.
- The word or placeholder after the last number is the same whether or not the wording ends there,
  and whatever closes after it. So `**5 days**` is carried to `**7 days left**`.
- If two or more capitals (A to Z) directly follow the digits that would change, as in `2FA`, nothing
  is carried unless just those capitals follow that number in the earlier wording, with or without
  a space.
- A session with no decisions writes nothing unless she presses `s`. Ctrl-C and signals save her
  decisions, but not an edit that she hasn't approved.
- A save never replaces a file that isn't a saved review, or one that someone else has changed since
  it was read. While saving fails, the screen says so and `q` doesn't leave. Ctrl-C does, and prints
  that session's approvals.
- Once a session has saved, leaving it in any way looks at the file again, as `s` does. A review that
  was removed is written again, and one that was replaced is a save that fails.
- An export won't overwrite any of the other four files, even through a link to a review that isn't
  saved yet. Nor will it replace another review, which is any JSON object with a whole number for
  `words_waiting` and an object for `messages`, or a file that it can't read to find out.
- An export mentions what it held back only if that's something, and one waiting message holds back
  the whole of the outermost list that it's in.
- The exit code is 0 after `q` or an export, 130 after Ctrl-C, 1 if a file or the terminal can't be
  used, and 2 for a wrong command line.
