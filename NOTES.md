# Notes

## Open questions about the spec
- **Which file format?** The spec names none. Sources and existing translations are flat JSON
  objects, from a message's id to its text. Those can't say which wording a translation was approved
  for, so the review is saved in a file of its own, which can.
- **What does a named placeholder look like?** `{name}`, `{{name}}` and `%(name)s`. The unnamed `%s`
  isn't checked. In `${name}` and `%{name}` only `{name}` is, because the sign may be a currency or a
  percent sign that the translation has to move. `{$name}`, `{{- name}}` and `%(name) d` aren't
  recognized, so a translation can drop them, and `{{{name}}}` is taken for `{{name}}`. Does the
  application use any of those?
- **Is the application's format ICU?** If so, `d'{name}` is wrong, since ICU takes that apostrophe
  for a quote and doesn't fill the slot. It's approved, because it's right in the other formats. Nor
  are a plural's labels checked, so one with no `other` arm is approved. Should they be refused?
- **Does "exactly the same" count repeats?** No. Order and repeats are free, since a language with
  more plural forms has to repeat a placeholder more often.
- **What if EXISTING isn't a translation of OLD?** It's believed, unless the saved file has the same
  text. So if she skips a release, or leaves it without a decision or `s`, and then loads the same
  translations with that release as OLD, the stale ones pass for approved. Giving the older source
  as OLD, or an export as EXISTING, avoids that. Should merely opening a release save it? Then one
  run with the wrong OLD would record the wrong wordings for good.
- **Should a changed number count against a match?** It does, like any word. So going from "5-7 days"
  to "3-4 days" offers nothing, and carries nothing. All numbers could count as the same word.
- **How much doubt stops a carry?** A carry doesn't know what words mean. "March 5" to "April 6" gives
  "6 mars", "12:00 PM" to "1:00 PM" gives "1:00" on a 24-hour clock, and the 2 of "2FA" passes for an
  amount. She sees each as a draft first. The alternative is to carry much less.
- **Is markup a word?** The letters and digits of `%s`, `%1$s`, `<b>` and `&nbsp;` are counted as
  words, and the text in a format such as `{0,choice,…}` isn't. Thai is counted by its spaces. If she
  is paid by this count, which rules should it follow?

## Rules that must always hold
1. An approved translation has exactly the same named placeholders as its source.
2. My approval holds only for the source wording that I saw. If that changes, I'm asked again.
3. An exact earlier match always ranks above an approximate one.
4. A number is changed for me only when there's no doubt which one it is, and nothing else is.
5. The count of words waiting covers every message that isn't approved, even those that I deferred.
6. None of my translations is lost, and the files that I load are never changed.

## Other rules
- An existing translation of unchanged wording counts as approved if it passes the same checks as a
  new one. One whose id isn't in the old source has no known wording, so it has to be reviewed.
- An empty text in the existing file means "not translated". A blank translation can be approved only
  for a blank source. Invisible characters, such as direction marks, count as blank.
- A format may have placeholders of its own, as `{total:{width}}` does, and then both count. A plural
  or select that's never closed matches only the same fault in the source. So does a format with a
  stray `{`, as in `{n, pluriel, other {# fichiers}}`, which is called malformed. A name may have
  attributes and indexes, as in `{users[0].name}`.
- A highlighted change shows a line break as ↵, spaces alone as ␣, and a zero-width character by its
  code, such as ‹U+200B›.
- Where the saved file and the existing file have the same text for a message, the saved file says
  which wording it was for. A text that's new in the existing file becomes the current translation,
  unless that would displace one for the new wording with one for other wording.
- The queue lists what's waiting, then what's deferred, then what's approved, which can still be
  edited. Each group is in the new source's order, and rows don't move during a session.
- A deferral lasts until the message is approved or removed. Undo reaches back to the start of the
  session.
- Words waiting are all the words of the new wording, not just the changed ones. Numbers count, and
  so does every arm of a plural. Placeholders and punctuation don't. Chinese and Japanese are
  counted by the character.
- An exact match has the same wording, byte for byte. An approximate one shares at least half of the
  two wordings' words, in order, ignoring case, and is shown as 99% at most. In a tie, the message's
  own translation comes first. A translation that she went on to correct isn't offered.
- Numbers are carried into a suggestion, never by `k`, and either all the changed ones are or none.
  Both wordings must have as many numbers, the same text between them, the same sign or currency on
  the first and the same word after the last, even past tags, brackets and emphasis. So "10 MB" isn't
  carried to "2 GB". A currency that stands apart is a symbol or three capitals. Each changed number
  must appear once in the earlier wording and once in its translation, in the digits 0 to 9, and an
  amount isn't carried into a code such as `MP3` or `%2$s`. The translation's separators are kept, and
  a new one is never guessed. Nothing is carried if a plural's label such as `=5` has changed, if a
  date's equal day and month come apart, or if it would change the translation's placeholders.
- A session with no decisions writes nothing unless she presses `s`. Ctrl-C and signals save her
  decisions, but not an edit that she hasn't approved.
- A save never replaces a file that isn't a saved review, or one that someone else has changed since
  it was read. While saving fails, the screen says so and `q` doesn't leave. Ctrl-C does, and prints
  that session's approvals.
- An export leaves out every message that's waiting, and won't overwrite any of the other four files.
- The exit code is 0 after `q` or an export, 130 after Ctrl-C, 1 if a file or the terminal can't be
  used, and 2 for a wrong command line.
