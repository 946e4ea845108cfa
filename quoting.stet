// Puts a caller's text into a message, so that it can't add a line or act on a terminal.

import json

// Returns the text as a JSON string. JSON's own escapes aren't enough, since they leave line
// separators, direction marks and some control characters as they are.
internal fn quote(text: Str) -> Text {
  var quoted = ""
  for c in json.quote(text).chars {
    if c.is_unsafe_to_print() {
      for unit in "{c}".to_utf16() { quoted.add("\\u{Int(unit).hex(4)}") }
    } else {
      quoted.push_char(c)
    }
  }

  quoted
}

// Returns the name of a source, a record or a field, in quotes if it needs them.
internal fn show_name(name: Str) -> Text {
  if name.chars.any(c => c.is_unsafe_to_print()) { quote(name) } else { name }
}
