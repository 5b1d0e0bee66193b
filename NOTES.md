# Notes

## Open questions about the spec
- **Which file format?** The spec names none. Sources and existing translations are flat JSON
  objects, from a message's id to its text. Those can't say which wording a translation was approved
  for, so the review is saved in a file of its own, which can.
- **What does a named placeholder look like?** `{name}`, `{{name}}` and `%(name)s`. The unnamed `%s`
  isn't checked. In `${name}` and `%{name}` only `{name}` is, because the sign may be a currency or a
  percent sign that the translation has to move.
- **Does "exactly the same" count repeats?** No. Order and repeats are free, since a language with
  more plural forms has to repeat a placeholder more often.
- **What if EXISTING isn't a translation of OLD?** It's believed, unless the saved file has the same
  text. So if she skips a release, or leaves it without a decision or `s`, and then loads the same
  translations with that release as OLD, the stale ones pass for approved. Giving the older source
  as OLD, or an export as EXISTING, avoids that. Should merely opening a release save it?

## Rules that must always hold
1. An approved translation has exactly the same named placeholders as its source.
2. My approval holds only for the source wording that I saw. If that changes, I'm asked again.
3. An exact earlier match always ranks above an approximate one.
4. A number is changed for me only when there's no doubt which one it is, and nothing else is.
5. The count of words waiting covers every message that isn't approved, even those that I deferred.
6. None of my translations is lost, and the files that I load are never changed.

## Other rules
- An existing translation of unchanged wording counts as approved if it passes the same checks as a
  new one. One whose id isn't in the old source has no known wording, so it has to be reviewed.
- An empty text in the existing file means "not translated". A blank translation can be approved only
  for a blank source. Zero-width characters count as blank.
- A format may have placeholders of its own, as `{total:{width}}` does, and then both count. A plural
  or select that's never closed matches only the same fault in the source.
- Where the saved file and the existing file have the same text for a message, the saved file says
  which wording it was for. A text that's new in the existing file becomes the current translation,
  unless that would displace one for the new wording with one for other wording.
- The queue lists what's waiting, then what's deferred, then what's approved, which can still be
  edited. Each group is in the new source's order, and rows don't move during a session.
- A deferral lasts until the message is approved or removed. Undo reaches back to the start of the
  session.
- Words waiting are all the words of the new wording, not just the changed ones. Numbers count, and
  so does every arm of a plural. Placeholders and punctuation don't. Chinese and Japanese are
  counted by the character.
- An exact match has the same wording, byte for byte. An approximate one shares at least half of the
  two wordings' words, in order, ignoring case, and is shown as 99% at most. In a tie, the message's
  own translation comes first. A translation that she went on to correct isn't offered.
- Numbers are carried into a suggestion, never by `k`, and either all the changed ones are or none.
  Both wordings must have as many numbers, the same text between them, the same sign or currency on
  the first and the same word after the last. So "10 MB" isn't carried to "2 GB". Each changed number
  must appear once in the earlier wording and once in its translation, in the digits 0 to 9. The
  translation's separators are kept, and a new one is never guessed. Nothing is carried if a plural's
  label such as `=5` has changed, or if it would change the translation's placeholders.
- A session with no decisions writes nothing unless she presses `s`. Ctrl-C and signals save her
  decisions, but not an edit that she hasn't approved.
- A save never replaces a file that isn't a saved review, or one that someone else has changed since
  it was read. While saving fails, the screen says so and `q` doesn't leave. Ctrl-C does, and prints
  that session's approvals.
- An export leaves out every message that's waiting, and won't overwrite any of the other four files.
- The exit code is 0 after `q` or an export, 130 after Ctrl-C, 1 if a file or the terminal can't be
  used, and 2 for a wrong command line.
