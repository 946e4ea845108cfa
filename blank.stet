// Says which values are blank, and how long a value is without the blank characters that fill it
// out. `Str.is_blank` isn't enough, since it only knows whitespace.

import unicode

internal fn is_blank(value: Str) -> Bool {
  claim result == is_blank_value(value)

  for c in value.chars {
    if not is_blank_char(c) { return false }
  }

  true
}

internal fn is_blank_char(c: Char) -> Bool {
  claim result == counts_as_blank(Int(c))

  c.is_space() or c is '\0'..='\u{1f}' | '\u{7f}'..='\u{9f}' or unicode.is_default_ignorable(c)
}

// Returns the number of characters. A run of blank ones counts as one if it's inside the value and
// has whitespace, and otherwise as none.
internal fn length_without_filler(value: Str) -> Size {
  claim result == visible_length(value)

  chars = value.char_list()
  var visible = 0, breaks = 0, is_in_a_break = false
  for at, c in chars {
    invariant visible == chars[..at].count(done => not counts_as_blank(Int(done)))
    invariant breaks == range_list(0, at).count(i => starts_a_later_word(chars, i))
    invariant is_in_a_break == follows_a_break(chars, at)

    if not is_blank_char(c) {
      visible += 1
      if is_in_a_break { breaks += 1 }
      is_in_a_break = false
    } else if visible > 0 and c.is_space() {
      is_in_a_break = true
    }
  }

  visible + breaks
}

// The claims are written in terms of these definitions.

pub spec fn is_blank_value(value: Str) -> Bool {
  opaque
  every c in value.char_list() { counts_as_blank(Int(c)) }
}

spec fn counts_as_blank(code: Int) -> Bool {
  opaque
  is_whitespace(code) or code is 0x00..=0x1f | 0x7f..=0x9f or is_ignorable(code)
}

spec fn is_whitespace(code: Int) -> Bool {
  code is 0x09..=0x0d | 0x20 | 0x85 | 0xa0 | 0x1680 | 0x2000..=0x200a
    or code is 0x2028 | 0x2029 | 0x202f | 0x205f | 0x3000
}

spec fn is_ignorable(code: Int) -> Bool {
  code is 0xad | 0x34f | 0x61c | 0x115f..=0x1160 | 0x17b4..=0x17b5 | 0x180b..=0x180f
    or code is 0x200b..=0x200f | 0x202a..=0x202e | 0x2060..=0x206f | 0x3164 | 0xfe00..=0xfe0f
    or code is 0xfeff | 0xffa0 | 0xfff0..=0xfff8 | 0x1bca0..=0x1bca3 | 0x1d173..=0x1d17a
    or code is 0xe0000..=0xe0fff
}

// Each character that isn't blank counts as one, and so does each break between two words.
pub spec fn visible_length(value: Str) -> Int {
  opaque
  chars = value.char_list()
  chars.count(c => not counts_as_blank(Int(c)))
    + range_list(0, chars.size).count(at => starts_a_later_word(chars, at))
}

spec fn starts_a_later_word(chars: [Char], at: Int) -> Bool {
  0 <= at < chars.size and not counts_as_blank(Int(chars[at])) and follows_a_break(chars, at)
}

// Whether what comes just before this position is a run of blanks that has whitespace, and that
// isn't at the start.
spec fn follows_a_break(chars: [Char], at: Int) -> Bool {
  at <= chars.size and any last in 0..at {
    not counts_as_blank(Int(chars[last]))
      and (every i in last + 1..at { counts_as_blank(Int(chars[i])) })
      and any i in last + 1..at { is_whitespace(Int(chars[i])) }
  }
}
