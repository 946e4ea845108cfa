import survivor { Merged, Policy, Record, Rule, merge }

// Returns a record with no date, from a name such as "crm/1".
pub fn record(name: Str, values: [(Text, Text)]) -> Record {
  (source, id) = name.cut('/')
  Record { source, id: id else panic("a name needs an id"), values: Map.of_pairs(values) }
}

// Returns a record that was updated on a day, counted from the start of 1970.
pub fn dated(name: Str, day: Int, values: [(Text, Text)]) -> Record {
  Record { ..record(name, values), updated: Moment.from_seconds(day * 86_400) }
}

// Merges under one rule. The crm is trusted most, then billing and the shop equally, then the web.
pub fn merge_by(rule: Rule, records: [Record]) -> Merged {
  merge(Policy.new([["crm"], ["billing", "shop"], ["web"]], [rule]), records)
}

// Returns the name of the record that a field came from.
pub fn origin_name(merged: Merged, field: Str) -> Text? {
  merged.origin_of(field).map(origin => "{origin}")
}

// Returns all of Unicode's characters that pass a test.
pub fn chars_where(is_wanted: fn(Char) -> Bool) -> List<Char> {
  var chars = List<Char>()
  for code in 0..=0x10ffff {
    if Char.of(u32(code)) is some(c) and is_wanted(c) { chars.push(c) }
  }

  chars
}
