// The names that a person can read back from the screen.
import unicode
import ./controller { Name }

pub type VisibleName = Name where first_hidden(it) is none

pub fn first_hidden(name: Str) -> Char? { name.char_list().first_where(char => is_hidden(char)) }

// Whether it shows as nothing, as a line break, or as a space that isn't the plain one.
fn is_hidden(char: Char) -> Bool {
  not unicode.is_printable(char) or unicode.is_default_ignorable(char)
}
