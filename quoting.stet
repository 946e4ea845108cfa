// Puts a caller's text into a message, so that it can't hide a character, add a line, act on a
// terminal or pass for the message's own words.

import json
import ./blank { is_blank_char }

// Returns the text as a JSON string. JSON's own escapes aren't enough, since they leave line
// separators, direction marks, some control characters and the other blank ones as they are.
internal fn quote(text: Str) -> Text {
  var quoted = ""
  for c in json.quote(text).chars {
    if c.is_unsafe_to_print() or (c != ' ' and is_blank_char(c)) {
      for unit in "{c}".to_utf16() { quoted.add("\\u{Int(unit).hex(4)}") }
    } else {
      quoted.push_char(c)
    }
  }

  quoted
}

const word_chars = ascii_set_where(c => c.is_letter() or c.is_digit() or c is '_' | '-' | '.')

// Returns the name of a source, a record or a field, in quotes unless it's one plain word.
internal fn show_name(name: Str) -> Text {
  if not name.is_empty() and name.bytes.all(byte => word_chars.has(byte)) {
    name
  } else {
    quote(name)
  }
}
