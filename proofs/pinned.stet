// Shows that a pin is followed if it can be, and has no say in who wins if it isn't.

part of choice

internal proof fn winner_meets_them_all(
  choice: Choice,
  index: Size,
  rule: Rule,
  policy: Policy,
  records: [Record],
  pins: [Pin],
) {
  require choice.accounts_for(records, rule, policy.as_of)
  require choice.is_in_order(rule, policy, pins), choice.lists_unmet(pins)
  require index < records.size, records[index].may_compete(rule, records, policy.as_of)
  require every pin in pins {
    rule.covers(pin.field)
      and pin.record.source == records[index].source
      and pin.record.id == records[index].id
      and records[index].gives(pin.field)
  }

  claim choice.unmet_pins.is_empty()

  prove any listed in choice.candidates() {
    listed.stands_for(records[index], rule, records, policy.as_of)
  }

  prove any listed in choice.candidates() {
    every pin in pins { listed.meets(pin) }
  }

  if choice.winner is some(winner) {
    nothing_is_better_than_the_winner(choice, winner, rule, policy, pins)
    prove winner.pins_met(pins) == pins.size
  }
}

proof fn one_candidate_each(
  a: Candidate,
  b: Candidate,
  record: Record,
  rule: Rule,
  records: [Record],
  as_of: Moment?,
) {
  require a.stands_for(record, rule, records, as_of), b.stands_for(record, rule, records, as_of)
  claim a == b

  prove every of_a: Set<Text> {
    every of_b: Set<Text> {
      if record.is_backed_by(of_a, rule, records, as_of)
          and record.is_backed_by(of_b, rule, records, as_of) {
        of_a.size == of_b.size
      }
    }
  }
}

// Two choices among the same records list the same candidates.
proof fn lists_the_winner(
  choice: Choice,
  other: Choice,
  rule: Rule,
  records: [Record],
  as_of: Moment?,
) {
  require choice.accounts_for(records, rule, as_of), other.accounts_for(records, rule, as_of)
  claim if other.winner is some(winner) {
    any listed in choice.candidates() { listed == winner }
  }

  if other.winner is some(winner) {
    prove every record in records {
      every listed in choice.candidates() {
        if winner.stands_for(record, rule, records, as_of)
            and listed.stands_for(record, rule, records, as_of) {
          listed == winner
        }
      }
    } by {
      one_candidate_each(listed, winner, record, rule, records, as_of)
    }
  }
}

// Equal candidates may keep their fields in different orders, so one can't just stand for the
// other.
proof fn same_merit(a: Candidate, twin: Candidate, other: Candidate, rule: Rule, policy: Policy) {
  require a == twin
  claim every strategy: Strategy {
    a.is_better(other, strategy, rule, policy) == twin.is_better(other, strategy, rule, policy)
      and other.is_better(a, strategy, rule, policy)
        == other.is_better(twin, strategy, rule, policy)
  }

  claim a.comes_first(other, rule) == twin.comes_first(other, rule)
  claim other.comes_first(a, rule) == other.comes_first(twin, rule)

  prove every field in rule.fields { a.values.get(field.name) == twin.values.get(field.name) }
}

proof fn winner_outranks(
  choice: Choice,
  winner: Candidate,
  rival: Candidate,
  rule: Rule,
  policy: Policy,
  pins: [Pin],
) {
  require choice.is_in_order(rule, policy, pins),
    choice.winner is some(first) and identical(first, winner)
  require any listed in choice.candidates() { listed == rival }
  claim winner == rival or winner.outranks(rival, rule, policy, pins)

  prove every listed in choice.candidates() {
    every reason: Reason {
      if listed == rival and winner.beats(listed, reason, rule, policy, pins) {
        winner.beats(rival, reason, rule, policy, pins)
      }
    }
  } by {
    same_merit(listed, rival, winner, rule, policy)
    prove every pin in pins { listed.meets(pin) == rival.meets(pin) }
  }
}

proof fn only_one_beats(a: Candidate, b: Candidate, rule: Rule, policy: Policy) {
  claim every reason: Reason {
    every other: Reason {
      not (a.beats_by_rule(b, reason, rule, policy) and b.beats_by_rule(a, other, rule, policy))
    }
  }
}

// Taking pins away can only lower a count, and only if the candidate met one of them.
proof fn meets_no_more(listed: Candidate, fields: [Field], fewer: Pins, more: Pins) {
  require every field, pinned in fewer { more.get(field) == pinned }
  claim listed.pins_met(pins_on(fields, fewer)) <= listed.pins_met(pins_on(fields, more))
  claim if every field, record in more {
    fewer.has(field) or not listed.meets(Pin { field, record })
  } {
    listed.pins_met(pins_on(fields, fewer)) == listed.pins_met(pins_on(fields, more))
  }

  if fields.size > 0 {
    meets_no_more(listed, fields[..fields.size - 1], fewer, more)
  }
}

// If the winners differed, each would outrank the other under its own pins. Neither could do so by
// meeting more of them, so each would have to beat the other by the rule.
internal proof fn same_winner(
  a: Choice,
  b: Choice,
  rule: Rule,
  policy: Policy,
  records: [Record],
  fewer: Pins,
  more: Pins,
) {
  require a.accounts_for(records, rule, policy.as_of), b.accounts_for(records, rule, policy.as_of)
  require a.is_in_order(rule, policy, pins_on(rule.fields, fewer))
  require b.is_in_order(rule, policy, pins_on(rule.fields, more)),
    b.lists_unmet(pins_on(rule.fields, more))
  require every field, pinned in fewer { more.get(field) == pinned }
  require b.lists_dropped_pins_as_unmet(fewer, more)
  claim a.winner == b.winner

  lists_the_winner(a, b, rule, records, policy.as_of)
  lists_the_winner(b, a, rule, records, policy.as_of)
  if a.winner is some(of_a) and b.winner is some(of_b) {
    winner_outranks(a, of_a, of_b, rule, policy, pins_on(rule.fields, fewer))
    winner_outranks(b, of_b, of_a, rule, policy, pins_on(rule.fields, more))
    meets_no_more(of_a, rule.fields, fewer, more)
    meets_no_more(of_b, rule.fields, fewer, more)
    only_one_beats(of_a, of_b, rule, policy)
  }
}
