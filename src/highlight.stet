// Styles the words that differ between two wordings.
import diff
import extra/tui { Run, Style }

// Both are underlined, so that they show without color, and so that a changed space does.
const removed = Style { color: :red, underline: true }
const added = Style { color: :green, bold: true, underline: true }

pub data Changes { before: List<Run> = [], after: List<Run> = [] }

pub fn changes(before: Str, after: Str) -> Changes {
  var runs = Changes {}
  for segment in diff.words(before, after) {
    match segment.kind {
      :removed => runs.before.push(changed_run(segment.text, removed))
      :added => runs.after.push(changed_run(segment.text, added))
      :same | :collapsed => {
        runs.before.push(Run { text: segment.text })
        runs.after.push(Run { text: segment.text })
      }
    }
  }

  runs
}

// A line break has no cell to underline, so it gets a mark.
fn changed_run(text: Str, style: Style) -> Run { Run { text: text.replace("\n", "↵\n"), style } }
