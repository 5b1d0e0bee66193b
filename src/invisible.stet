// Characters that leave nothing to see.
import unicode

// It takes no room, like a soft hyphen, a joiner or a mark that sets the direction of text.
pub fn is_zero_width(char: Char) -> Bool { unicode.is_default_ignorable(char) }

// `Str.is_blank` knows only a few of the zero-width characters.
pub fn is_blank(text: Str) -> Bool {
  text.chars.all(
    char => char.is_space() or is_zero_width(char) or unicode.category(char) is :control
  )
}
