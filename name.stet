// How a corner's name, or other text from the caller, is printed in the report and in refusals.

import unicode

// Names are exact, so quotes show the white space that would otherwise make two of them look alike.
pub fn format_name(name: Str) -> Text {
  if name.is_empty() or unicode.trim(name) != name { "\"{name}\"" } else { name }
}

// Replaces the characters that the report's tables do, since they could break a line or command a
// terminal. The tables don't replace the three invisible direction marks.
pub fn printable(text: Str) -> Text {
  claim is_one_clean_line(result)

  var shown = ""
  for c in text.chars {
    is_mark = c is '\u{61c}' | '\u{200e}' | '\u{200f}'
    shown.push_char(if c.is_unsafe_to_print() and not is_mark { '\u{fffd}' } else { c })
  }

  shown
}

// The rest is for claims, and is never compiled.

// It has none of Unicode's control characters, and neither of its other two ways to end a line.
pub spec fn is_one_clean_line(text: Str) -> Bool {
  every c in text.chars { Int(c) is not 0..=0x1f | 0x7f..=0x9f | 0x2028 | 0x2029 }
}
