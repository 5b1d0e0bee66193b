# Notes

## Open questions about the spec
- **Which file format?** The spec names none. Sources and existing translations are flat JSON
  objects, from a message's id to its text. Those can't say which wording a translation was approved
  for, so the review is saved in a file of its own, which can.
- **What does a named placeholder look like?** `{name}`, `{{name}}` and `%(name)s`. The unnamed `%s`
  isn't checked. In `${name}` and `%{name}` only `{name}` is, because the sign may be a currency or a
  percent sign that the translation has to move.
- **Does "exactly the same" count repeats?** No. Order and repeats are free, since a language with
  more plural forms has to repeat a placeholder more often.

## Rules that must always hold
1. An approved translation has exactly the same named placeholders as its source.
2. My approval holds only for the source wording that I saw. If that changes, I'm asked again.
3. An exact earlier match always ranks above an approximate one.
4. A number is changed for me only when there's no doubt which one it is, and nothing else is.
5. The count of words waiting covers every message that isn't approved, even those that I deferred.
6. None of my translations is lost, and the files that I load are never changed.
