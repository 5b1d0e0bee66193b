# Notes

There are no open questions about the spec.

## Rules that must always hold
1. An approved translation has exactly its source's named placeholders, in a form that the
   application can fill in, by the checks that README.md lists.
2. My approval holds only for the source wording that I saw. If that changes, I'm asked again.
3. An exact earlier match always ranks above an approximate one.
4. A number is changed for me only when there's no doubt which one it is, and nothing else is.
5. The count of words waiting covers every message that isn't approved, even those that I deferred.
6. None of my translations is lost, even when a check gets stricter or a catalog's shape or my list of
   forms changes, and the files that I load are never changed.
7. A copy of the source can always be approved.
8. Every exported translation is an approved one, at just the place where the application looks for
   that message, even in a list.
9. Each plural form that I need is approved for its present wording, or is counted as waiting.
10. A translation follows a message only when there's no doubt which one was renamed.
11. A rename never replaces a translation that the new id already has.
12. The program never says that my work is saved when the file doesn't have it, and no export
    replaces a review.
13. No text in EXISTING that the review already has displaces a translation that I approved myself.
14. I can reach every line of a wording that I can approve.

## Other rules
These are the rules that neither SPEC.md nor README.md gives.

### Catalogs and plural forms
- A catalog that repeats a key in an object is refused, even if the ids inside differ, since the
  application would see only one of them. A note's key may be repeated.
- A description is shown only if it's a text, and only with the key that's in the same object as its
  note. A plural form that takes its wording from `X_other` doesn't take its description.
- The new source is refused if a plural form that I need has no place of its own, because its key
  holds an object or a list, or another key already gives its id. In the old source, an id that
  another key gives is an ordinary message.
- `--plurals` may name a form twice. Giving it isn't a decision, so it doesn't cause a save.
- An existing translation of a form that the old source's family lacks is recorded as made for that
  `X_other`, even if I don't need the form, so that it's approved when I do. With no forms known,
  that's only for an id that the new source doesn't have.
- The warning about a form that would be left out stays on the screen until the first move or
  decision. An export prints it to standard error.

### Which translation is current
- An existing translation whose id isn't in the old source has no known wording, so it's stale.
- An empty text in the existing file means "not translated". Neither that nor a saved entry with no
  translations stops a renamed message from taking over its old id's.
- Where the saved review and the existing file have the same text for a message, the review says
  which wording it was for.
- A revert in the existing file applies even to a message that's stale or removed, and two texts with
  no known wording count as having the same one. If I had approved the text that returns, it's mine
  again, so the withdrawn one can't displace it a second time.
- Approving a text that came from the existing file is a decision, which is saved and can be undone,
  even if the text counted as approved already.

### Checks
- Invisible characters, such as direction marks, count as blank.
- A name may have attributes and indexes, as in `{users[0].name}`. A format may have placeholders of
  its own, as `{total:{width}}` does, and then both count.
- Only `{name}` has to keep its `%`, and a format or a choice on that name counts as a use of it.
- A plural or select that's never closed matches only the same fault in the source. So does a format
  with a stray `{`, as in `{n, pluriel, other {# fichiers}}`, which is called malformed.
- `{n, plural}` is a choice with no arms. In a `plural` or `selectordinal`, `offset:` comes only
  before the first label, a number may be negative or have a decimal point, and text after the last
  arm is a wrong label. Direction marks around a label are ignored, but a no-break space isn't.
- A refusal gives the first thing that's wrong, of these: blank, other placeholders, a lost `%`, a
  wrong label, no `other` arm, and a quoting apostrophe.

### Suggestions and numbers
- An exact match has the same wording, byte for byte. An approximate one shares at least half of the
  two wordings' words, in order, ignoring case, and is shown as 99% at most. In a tie, the message's
  own translation comes first. Correcting a renamed message doesn't correct its old id's
  translation, which is still offered.
- Numbers are carried into a suggestion, never by `k`, and either all the changed ones are or none.
- For a carry, both wordings must have as many numbers, the same text between them, the same sign or
  currency on the first and the same word or placeholder after the last. A currency that stands apart
  is a symbol or three capitals. Tags, brackets and emphasis are looked past, and it doesn't matter
  whether the wording ends there. So `**5 days**` is carried to `**7 days left**`, but "10 MB" isn't
  carried to "2 GB".
- An amount isn't carried into a code such as `MP3` or `%2$s`. Nor is it carried into digits that two
  or more capitals (A to Z) directly follow, as in `2FA`, unless just those capitals follow that
  number in the earlier wording, with or without a space.
- Nothing is carried if it would take a separator that the translation gives no example of, if a
  plural's label such as `=5` has changed, or if a date's equal day and month come apart.

### The screen
- The queue lists what's waiting, then what's deferred, then what's approved, which can still be
  edited. Each group is in the new source's order, and rows don't move during a session.
- A deferral lasts until the message is approved or removed. Undo reaches back to the start of the
  session.
- Words waiting are all the words of the new wording, not just the changed ones. Numbers count, and
  so does every arm of a plural. Placeholders, their formats and punctuation don't. Chinese and
  Japanese are counted by the character.
- A highlighted change shows a line break as ↵, spaces alone as ␣, and a zero-width character by its
  code, such as ‹U+200B›.
- The screen names the old id of every renamed message, even one that took nothing over.
- An id that doesn't fit in the queue, the title or a suggestion's heading loses its beginning.
- Page Up and Page Down move five rows, or as many as are shown if that's fewer. The wording always
  has a row. To leave it one, the editor and the notices are cut, and the header is hidden while I
  edit in fewer than 10 rows.
- In a terminal that's too small, only `s`, `q` and Ctrl-C do anything, and decisions are still saved.
  With a draft open, only Ctrl-C does, so that a `q` that I was typing doesn't lose it.

### Saving, leaving and exporting
- Leaving in any way, even by a signal, saves as `s` does, unless I have neither decided anything nor
  pressed `s`. A draft isn't saved. A save writes a review that was removed again, but never replaces
  a file that isn't a review, or one that someone else has changed since it was read.
- An export takes any JSON object with a whole number for `words_waiting` and an object for `messages`
  to be a review. It also refuses a target that it can't read to find out, and one that links to
  where my review is yet to be saved.
- An export has each object or list that has no message in the new source, empty, and has `@@locale`
  as the existing file does, whatever it holds.
- One waiting message holds back the whole of the outermost list that it's in. An export mentions
  what it held back only if that's something.
- The exit code is 0 after `q` or an export, 130 after Ctrl-C, 1 if a file or the terminal can't be
  used, and 2 for a wrong command line.
