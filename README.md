# restale

A review queue for the translations that a release has left behind. It finds the messages whose
source wording changed, highlights the changed words, offers close earlier translations and checks
their placeholders before you approve one.

## Running it

    stet build
    tmp/main example/en-1.json example/en-2.json example/fr-1.json tmp/fr.review.json

The first three files are the old source text, the new source text and your translations of the old
one. Each is a flat JSON object, from a message's id to its text, and is only read. The last file is
where your work is saved, within a second of each decision. Run the same command to carry on.

| Key | What it does |
|-|-|
| `k` | Keeps your translation, and approves it for the new wording |
| `1` to `5` | Borrows that suggestion, and opens it in the editor |
| `e` | Edits your translation. Enter approves it, Esc discards the edit, and Ctrl-J starts a line |
| `d` | Defers the message until the others are done |
| `u` | Takes back your last decision |
| Up, Down, Home, End | Move through the queue |
| Page Up, Page Down | Scroll a long message and its suggestions |
| `s`, `q` | Save now, and quit |

The queue marks a message as stale (`~`), untranslated (`+`), faulty (`!`, since its translation is
blank or has the wrong placeholders), deferred (`»`) or approved (`✓`). A placeholder is `{name}`,
`{{name}}` or `%(name)s`. It may have a format, or be an ICU `plural` or `select`.

The saved file has `words_waiting`, and each message's status and translations, with the wording
that each was made for. Use the same file for the next release, and all of those are offered again.
To write just the approved translations, in the form that the application loads, add `--export`:

    tmp/main example/en-1.json example/en-2.json example/fr-1.json tmp/fr.review.json --export tmp/fr-2.json

## What's proved
- An approved translation has the same placeholders as its source, and any text that has them and
  isn't blank can be approved. Finding the placeholders in a text is only tested.
- A message is approved only if its latest translation is recorded as made for its present wording,
  byte for byte. Approving one message changes no other, and drops none of its earlier translations.
- The translations chosen for an export are those of the approved messages, and no others.
- The ranking never puts an exact match below an approximate one, and leaves out an exact match's
  text only for five other exact matches. Gathering the translations to rank is only tested.
- The count of words waiting is the total for every message that isn't approved. Splitting a text
  into words is only tested.

## What's only tested
Pairing the loaded translations with their wordings, the highlighting, the order of approximate
matches, carrying numbers over, the screen and its keys, and reading and writing the files. The tests
include a failing disk, a power cut, two sessions on one file and a release of 50,000 messages.
