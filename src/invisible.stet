// Texts that leave nothing to see.
import unicode

// `Str.is_blank` doesn't know soft hyphens, or the marks that set the direction of text.
pub fn is_blank(text: Str) -> Bool { text.chars.all(is_invisible) }

fn is_invisible(char: Char) -> Bool {
  char.is_space() or unicode.is_default_ignorable(char) or unicode.category(char) is :control
}
