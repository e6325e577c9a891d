// How a corner's name is printed, in the report and in refusals.

import unicode

// Names are exact, so quotes show the white space that would otherwise make two of them look alike.
pub fn format_name(name: Str) -> Text {
  if name.is_empty() or unicode.trim(name) != name { "\"{name}\"" } else { name }
}
