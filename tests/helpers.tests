import survivor { Fault, Merged, Pins, Policy, Record, RecordId, Rule, merge }
import time

// Returns a record with no date, from a name such as "crm/1".
pub fn record(name: Str, values: [(Text, Text)]) -> Record {
  (source, id) = name.cut('/')
  Record { source, id: id else panic("a name needs an id"), values: Map.of_pairs(values) }
}

// Returns midnight UTC of a day such as "2026-03-01".
pub fn midnight(day: Str) -> Moment { time.parse("{day}T00:00:00Z") else panic("not a day") }

pub fn today() -> Moment { midnight("2027-01-01") }

// Returns a record that was updated on a day such as "2026-03-01".
pub fn updated_on(name: Str, day: Str, values: [(Text, Text)]) -> Record {
  Record { ..record(name, values), updated: midnight(day) }
}

// Returns a record that has only a phone, and is undated unless it's given a day.
pub fn phone(name: Str, number: Str, on: Str? = none) -> Record {
  Record { ..record(name, [("phone", number)]), updated: on.map(day => midnight(day)) }
}

// Returns a record that has only a name, and is undated unless it's given a day.
pub fn named(name: Str, value: Str, on: Str? = none) -> Record {
  Record { ..record(name, [("name", value)]), updated: on.map(day => midnight(day)) }
}

// Returns the record with its own dates for some fields.
pub fn confirming(given: Record, days: [(Text, Text)]) -> Record {
  Record { ..given, field_dates: Map.of(days, ((field, day)) => (copy field, midnight(day))) }
}

// Returns pins from pairs such as ("phone", "web/1").
pub fn pinning(pairs: [(Text, Text)]) -> Pins {
  Map.of(pairs, ((field, name)) => {
    pinned = record(name, [])
    (copy field, RecordId { source: pinned.source, id: pinned.id })
  })
}

// These three are for a field's `is_valid` or `key`.
pub fn is_not_junk(value: Str) -> Bool { not value.starts_with("?") }

pub fn is_email(value: Str) -> Bool { value.count("@") == 1 }

pub fn lower(value: Str) -> Text { value.lower_ascii() }

// Merges under one rule. The crm is trusted most, then billing and the shop equally, then the web.
pub fn merge_by(rule: Rule, records: [Record]) -> Merged {
  merge(Policy.new([["crm"], ["billing", "shop"], ["web"]], [rule]), records)
}

// Merges as of a time, with the same sources.
pub fn merge_as_of(as_of: Moment?, rules: [Rule], records: [Record], pins: Pins = Map()) -> Merged {
  policy = Policy.new([["crm"], ["billing", "shop"], ["web"]], copy rules, as_of: as_of)
  merge(policy, records, pins)
}

// Returns the first choice's rejections, each as the name of its record and its fault.
pub fn rejections(merged: Merged) -> List<(Text, Fault)> {
  merged.choices[0].rejected.map(rejection => ("{rejection.origin}", rejection.fault))
}

// Returns the name of the record that a field came from.
pub fn origin_name(merged: Merged, field: Str) -> Text? {
  merged.origin_of(field).map(origin => "{origin}")
}

// Returns all of Unicode's characters that pass a test.
pub fn chars_where(is_wanted: fn(Char) -> Bool) -> List<Char> {
  var chars = List<Char>()
  for code in 0..=0x10ffff {
    if Char.of(u32(code)) is some(c) and is_wanted(c) { chars.push(c) }
  }

  chars
}

const invisible: List<(Int, Int)> = [
  (0x0000, 0x001f),
  (0x007f, 0x009f),
  (0x00ad, 0x00ad),
  (0x034f, 0x034f),
  (0x061c, 0x061c),
  (0x115f, 0x1160),
  (0x17b4, 0x17b5),
  (0x180b, 0x180f),
  (0x200b, 0x200f),
  (0x202a, 0x202e),
  (0x2060, 0x206f),
  (0x3164, 0x3164),
  (0xfe00, 0xfe0f),
  (0xfeff, 0xfeff),
  (0xffa0, 0xffa0),
  (0xfff0, 0xfff8),
  (0x1bca0, 0x1bca3),
  (0x1d173, 0x1d17a),
  (0xe0000, 0xe0fff),
]

// Returns a value's words with a space between each two, and nothing that can't be seen. This calls
// none of the package's code.
pub fn without_filler(value: Str) -> Text {
  spaced = value.char_list().map(c => {
    if c.is_space() { " " } else if should_be_blank("{c}") { "" } else { "{c}" }
  })

  spaced.join("").words().list().join(" ")
}

// Whether a value should count as blank. This calls none of the package's code.
pub fn should_be_blank(value: Str) -> Bool {
  value.char_list().all(c => {
    "{c}".is_blank() or invisible.any(((first, last)) => first <= Int(c) <= last)
  })
}
