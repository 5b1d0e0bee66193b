// Styles the words that differ between two wordings.
import diff
import unicode
import extra/tui { Run, Style }

// Both are underlined, so that they show without color.
const removed = Style { color: :red, underline: true }
const added = Style { color: :green, bold: true, underline: true }

pub data Changes { before: List<Run> = [], after: List<Run> = [] }

pub fn changes(before: Str, after: Str) -> Changes {
  var runs = Changes {}
  for segment in diff.words(before, after) {
    match segment.kind {
      :removed => runs.before.push(changed_run(segment.text, removed))
      :added => runs.after.push(changed_run(segment.text, added))
      :same | :collapsed => {
        runs.before.push(Run { text: segment.text })
        runs.after.push(Run { text: segment.text })
      }
    }
  }

  runs
}

// What has no cell to underline gets a mark. Even a space has none, at the end of a row.
fn changed_run(text: Str, style: Style) -> Run {
  if text.bytes.all(byte => byte == ' ') { return Run { text: "␣".repeat(text.size), style } }
  Run { text: unicode.graphemes(text).map(grapheme => made_visible(grapheme)).join(""), style }
}

fn made_visible(grapheme: Str) -> Text {
  if grapheme is "\n" | "\r\n" | "\u{2028}" | "\u{2029}" { return "↵\n" }
  if unicode.display_width(grapheme) > 0 { return grapheme }
  grapheme.char_list().map(char => "‹U+{Int(char).hex(4).upper_ascii()}›").join("")
}
