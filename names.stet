// Refuses a merge whose records or pins name a source or a field that the policy doesn't mention.
// It's a part, and not a module of its own, because a program that has accepted a saved
// `NotInPolicy` knows that type by its module, and would stop compiling if it moved.

part of survivor

// The sources and fields that the records or pins have and the policy doesn't mention, each list
// sorted. A misspelled source would count as a second voter, and a misspelled field would be lost.
pub data NotInPolicy is Json { sources: List<Text>, fields: List<Text> }

NotInPolicy is Shown {
  fn text(self) -> Text {
    sources = @sources.map(name => "the source {show_name(name)}")
    fields = @fields.map(name => "the field {show_name(name)}")
    "the policy doesn't mention {(sources + fields).join(", ")}"
  }
}

fn check_names(policy: Policy, records: [Record], pins: Pins) fails NotInPolicy {
  claim fails == not mentions_all(policy, records, pins)
  claim if fails refusal { refusal.lists_strangers(policy, records, pins) }

  var sources = Set<Text>(), fields = Set<Text>()
  for at, record in records {
    invariant every source: Text {
      sources.has(source) == is_strange_source(source, policy, records[..at], Map())
    }

    invariant every field: Text {
      fields.has(field) == is_strange_field(field, policy, records[..at], Map())
    }

    if not policy.ranks(record.source) { _ = sources.add(record.source) }
    add_unknown(edit fields, record.values, policy)
    add_unknown(edit fields, record.field_dates, policy)
  }

  add_unknown(edit fields, pins, policy)
  add_unranked(edit sources, pins, policy)
  if not sources.is_empty() or not fields.is_empty() {
    fail NotInPolicy { sources: sorted_names(sources), fields: sorted_names(fields) }
  }
}

fn add_unknown<T>(edit unknown: Set<Text>, fields: Map<Text, T>, policy: Policy) {
  claim every name: Text {
    unknown.has(name) == ((old unknown).has(name) or (fields.has(name) and not policy.knows(name)))
  }

  for field, _ in fields {
    if not policy.knows(field) { _ = unknown.add(field) }
  }
}

fn add_unranked(edit unranked: Set<Text>, pins: Pins, policy: Policy) {
  claim every source: Text {
    unranked.has(source)
      == ((old unranked).has(source)
        or (not policy.ranks(source) and any _, pinned in pins { pinned.source == source }))
  }

  for _, pinned in pins {
    if not policy.ranks(pinned.source) { _ = unranked.add(pinned.source) }
  }
}

fn sorted_names(names: Set<Text>) -> List<Text> {
  claim result.strictly_sorted(is_before)
  claim every name: Text { result.has(name) == names.has(name) }

  names.keys().sorted()
}

// The claims are written in terms of these definitions.

spec fn mentions_all(policy: Policy, records: [Record], pins: Pins) -> Bool {
  (every field, pinned in pins { policy.knows(field) and policy.ranks(pinned.source) })
    and every record in records {
      policy.ranks(record.source)
        and (every field, _ in record.values { policy.knows(field) })
        and every field, _ in record.field_dates { policy.knows(field) }
    }
}

spec fn is_strange_source(source: Str, policy: Policy, records: [Record], pins: Pins) -> Bool {
  not policy.ranks(source)
    and ((any record in records { record.source == source })
      or any _, pinned in pins { pinned.source == source })
}

spec fn is_strange_field(field: Str, policy: Policy, records: [Record], pins: Pins) -> Bool {
  not policy.knows(field) and (pins.has(field) or any record in records { record.mentions(field) })
}

spec fn is_before(a: Text, b: Text) -> Bool { a < b }

// Whether it lists just the names that the records or pins have and the policy doesn't, once and in
// order.
spec fn NotInPolicy.lists_strangers(self, policy: Policy, records: [Record], pins: Pins) -> Bool {
  @sources.strictly_sorted(is_before)
    and @fields.strictly_sorted(is_before)
    and (every source: Text {
      @sources.has(source) == is_strange_source(source, policy, records, pins)
    })
    and every field: Text {
      @fields.has(field) == is_strange_field(field, policy, records, pins)
    }
}
