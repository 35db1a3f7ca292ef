// Keeps what a person reads as a sensor's name the same as what the controller is given.
import unicode
import ./controller { Name }

// What a curves file may call a sensor. An image that's under review may hold any Name.
pub type AllowedName = Name where first_fault(it) is none

pub type Fault = starts_with(Char) | holds(Char)

// README.md's rule for the characters of a name in a curves file, as the proofs see it.
pub spec fn is_allowed(name: Str) -> Bool {
  every index, char in name.char_list() {
    char is 'A'..='Z' | 'a'..='z' | '0'..='9' or (index > 0 and char is ' ' | '_' | '-' | '.' | '/')
  }
}

pub fn first_fault(name: Str) -> Fault? {
  claim (result is none) == is_allowed(name)

  for index, char in name.char_list() {
    if char is '0'..='9' | 'A'..='Z' | 'a'..='z' { continue }
    if index == 0 { return :starts_with(char) }
    if char is not ' ' | '_' | '-' | '.' | '/' { return :holds(char) }
  }

  none
}

// Text with hidden characters or odd spaces is put in quotes, with what's hidden spelled out.
pub fn shown(text: Str) -> Text {
  if is_plain(text) { text } else { in_quotes(text) }
}

pub fn in_quotes(text: Str) -> Text {
  var quoted = "\""
  for char in text.chars {
    if is_hidden(char) or char is '"' | '\\' {
      quoted.add("\\u\{{Int(char).hex(1)}\}")
    } else {
      quoted.push_char(char)
    }
  }

  quoted + "\""
}

// In a listing, a space at either end looks like padding, and two together look like a new column.
fn is_plain(text: Str) -> Bool {
  not text.char_list().any(char => is_hidden(char))
    and text.trim() == text
    and not text.contains("  ")
    and not text.starts_with("\"")
}

// Whether it shows as nothing, as a line break, or as a space that isn't the plain one.
fn is_hidden(char: Char) -> Bool {
  not unicode.is_printable(char) or unicode.is_default_ignorable(char)
}
