// Shows that one rule's choice can't overwrite another's or fill its gaps, and has the steps
// that the laws share.

part of survivor

proof fn rules_stay_apart(rules: [Rule], choices: [Choice], values: Map<Text, Text>) {
  require share_no_field(rules), choices.size == rules.size, are_gathered(values, choices)
  require every at, rule in rules { choices[at].stays_within(rule) }
  claim every field, _ in values {
    any rule in rules { rule.covers(field) }
  }

  claim are_the_winners(values, choices, rules)
}

proof fn values_are_from_records(
  rules: [Rule],
  choices: [Choice],
  values: Map<Text, Text>,
  records: [Record],
  as_of: Moment?,
) {
  require are_the_winners(values, choices, rules)
  require every at, rule in rules { choices[at].is_drawn_from(records, rule, as_of) }
  require every field, _ in values {
    any rule in rules { rule.covers(field) }
  }

  claim every _, value in values { not is_blank_value(value) }
  claim every at, rule in rules {
    if choices[at].winner is some(winner) {
      any record in records {
        winner.origin.names(record)
          and record.may_compete(rule, records, as_of)
          and record.supplies(values, rule)
          and record.has_votes(winner.votes, rule, records, as_of)
      }
    }
  }
}

spec fn Merged.follows(self, rules: [Rule]) -> Bool {
  share_no_field(rules)
    and are_the_winners(@values, @choices, rules)
    and every at, rule in rules { @choices[at].fields == rule.fields.map(field => field.name) }
}

proof fn origin_is_the_winners(merged: Merged, rules: [Rule], field: Text) {
  require merged.follows(rules)
  claim every at, rule in rules {
    if rule.covers(field) {
      merged.choice_for(field) is some(choice)
        and identical(choice, merged.choices[at])
        and merged.origin_of(field)
          == if merged.values.has(field) { choice.winner?.origin } else { none }
    }
  }

  claim if every rule in rules { not rule.covers(field) } { merged.origin_of(field) is none }
}

proof fn origin_gave_the_value(merged: Merged, rules: [Rule], records: [Record], field: Text) {
  require merged.follows(rules)
  require every name, _ in merged.values {
    any rule in rules { rule.covers(name) }
  }

  require every at, rule in rules {
    if merged.choices[at].winner is some(winner) {
      any record in records {
        winner.origin.names(record) and record.supplies(merged.values, rule)
      }
    }
  }

  claim if merged.origin_of(field) is some(origin) {
    any record in records {
      origin.names(record)
        and record.gives(field)
        and merged.values.get(field) == record.values.get(field)
    }
  } else {
    not merged.values.has(field)
  }

  origin_is_the_winners(merged, rules, field)
}

proof fn unmet_unless_followed(merged: Merged, rules: [Rule], at: Size, pins: [Pin], pin: Pin) {
  require merged.follows(rules), at < rules.size, merged.choices[at].lists_unmet(pins)
  require every listed in pins { rules[at].covers(listed.field) }
  claim merged.choices[at].unmet_pins.has(pin) == (pins.has(pin) and not merged.has_followed(pin))

  // A field's origin is its choice's winner, so a pin is followed just if that meets it.
  origin_is_the_winners(merged, rules, pin.field)
}

proof fn same_choice(
  of_a: Choice,
  of_b: Choice,
  policy: Policy,
  rule: Rule,
  a: [Record],
  b: [Record],
  pins: [Pin],
) {
  require have_same_records(a, b)
  require is_the_choice(of_a, policy, rule, a, pins), is_the_choice(of_b, policy, rule, b, pins)
  claim identical(of_a, of_b)

  prove every from_a: List<Offer> {
    every from_b: List<Offer> {
      if are_offers_of(from_a, rule, a, policy.as_of)
          and are_offers_of(from_b, rule, b, policy.as_of) {
        identical(from_a, from_b)
      }
    }
  } by {
    offers_ignore_order(rule, a, b, from_a, from_b, policy.as_of)
  }
}

proof fn same_merge(policy: Policy, a: [Record], b: [Record], a_pins: Pins, b_pins: Pins) {
  require every rule in policy.rules {
    every field in rule.fields { a_pins.get(field.name) == b_pins.get(field.name) }
  }

  require have_same_records(a, b)
  claim if merge(policy, a, a_pins) returns merged {
    if merge(policy, b, b_pins) returns other { identical(merged, other) }
  }

  if merge(policy, a, a_pins) returns merged {
    if merge(policy, b, b_pins) returns other {
      prove every at, rule in policy.rules { identical(merged.choices[at], other.choices[at]) } by {
        same_pins(rule, a_pins, b_pins)
        same_choice(
          merged.choices[at],
          other.choices[at],
          policy,
          rule,
          a,
          b,
          pins_for(rule, a_pins),
        )
      }
    }
  }
}

proof fn same_but_rejections(
  a: Choice,
  b: Choice,
  policy: Policy,
  rule: Rule,
  fewer: [Record],
  more: [Record],
  pins: [Pin],
) {
  require adds_nothing_current(fewer, more, policy.as_of)
  require is_the_choice(a, policy, rule, fewer, pins), is_the_choice(b, policy, rule, more, pins)
  claim a.only_rejections_differ(b)

  prove every from_fewer: List<Offer> {
    every from_more: List<Offer> {
      if are_offers_of(from_fewer, rule, fewer, policy.as_of)
          and is_choice_of(a, policy, rule, from_fewer, pins)
          and are_offers_of(from_more, rule, more, policy.as_of)
          and is_choice_of(b, policy, rule, from_more, pins) {
        a.only_rejections_differ(b)
      }
    }
  } by {
    same_current_offers(rule, fewer, more, from_fewer, from_more, policy.as_of)
    only_current_offers_decide(policy, rule, from_fewer, from_more, pins)
  }
}

proof fn only_current_records_matter(policy: Policy, fewer: [Record], more: [Record], pins: Pins) {
  require adds_nothing_current(fewer, more, policy.as_of)
  claim if merge(policy, fewer, pins) returns merged {
    if merge(policy, more, pins) returns other { merged.only_rejections_differ(other) }
  }

  if merge(policy, fewer, pins) returns merged {
    if merge(policy, more, pins) returns other {
      prove every at, rule in policy.rules {
        merged.choices[at].only_rejections_differ(other.choices[at])
      } by {
        same_but_rejections(
          merged.choices[at],
          other.choices[at],
          policy,
          rule,
          fewer,
          more,
          pins_for(rule, pins),
        )
      }

      same_values(merged, other, policy.rules)
    }
  }
}

proof fn same_values(a: Merged, b: Merged, rules: [Rule]) {
  require are_the_winners(a.values, a.choices, rules), are_the_winners(b.values, b.choices, rules)
  require every field, _ in a.values {
    any rule in rules { rule.covers(field) }
  }

  require every field, _ in b.values {
    any rule in rules { rule.covers(field) }
  }

  require every at, choice in a.choices { choice.only_rejections_differ(b.choices[at]) }
  claim a.values == b.values
}
