// Laws that follow from the claims on `merge`, in the words of someone who relies on it. They're
// part of the pub module so that they're proved for any `is_valid` and `key`.

part of survivor

// The result only depends on which records are given, and not on their order or on how often each
// one is repeated.
pub proof fn order_never_matters(policy: Policy, a: [Record], b: [Record]) {
  require have_same_records(a, b)
  claim every pins: Pins {
    if merge(policy, a, pins) returns merged {
      if merge(policy, b, pins) returns other { identical(merged, other) }
    }
  } by {
    same_merge(policy, a, b, pins, pins)
  }
}

// Nor do they decide whether a merge is refused, or what the refusal says.
pub proof fn order_never_changes_a_refusal(policy: Policy, a: [Record], b: [Record]) {
  require have_same_records(a, b)
  claim every pins: Pins {
    mentions_all(policy, a, pins) == mentions_all(policy, b, pins)
  }

  claim every pins: Pins {
    if merge(policy, a, pins) fails refusal {
      if merge(policy, b, pins) fails other { refusal == other }
    }
  } by {
    refused_alike(policy, a, b, pins, pins)
  }
}

// Adding records that are superseded, or removing them, changes nothing but the rejections.
pub proof fn superseded_records_never_matter(policy: Policy, fewer: [Record], more: [Record]) {
  require every record in fewer { more.has(record) }
  require every record in more {
    fewer.has(record) or record.is_superseded_in(fewer, policy.as_of)
  }

  claim every pins: Pins {
    if merge(policy, fewer, pins) returns merged {
      if merge(policy, more, pins) returns other { merged.only_rejections_differ(other) }
    }
  } by {
    only_current_records_matter(policy, fewer, more, pins)
  }
}

// Nor does adding or removing records that are in the future.
pub proof fn future_records_never_matter(policy: Policy, fewer: [Record], more: [Record]) {
  require every record in fewer { more.has(record) }
  require every record in more { fewer.has(record) or record.is_in_the_future(policy.as_of) }
  claim every pins: Pins {
    if merge(policy, fewer, pins) returns merged {
      if merge(policy, more, pins) returns other { merged.only_rejections_differ(other) }
    }
  } by {
    only_current_records_matter(policy, fewer, more, pins)
  }
}

// A record with no id is never rejected as superseded, whatever other records there are.
pub proof fn blank_ids_are_never_superseded(policy: Policy, records: [Record], at: Size) {
  require at < policy.rules.size
  claim every pins: Pins {
    if merge(policy, records, pins) returns merged {
      every rejection in merged.choices[at].rejected {
        if is_blank_value(rejection.origin.id) { rejection.fault != :superseded }
      }
    }
  }
}

// No record is called "in the future" without a date that is.
pub proof fn future_rejections_show_why(policy: Policy, records: [Record], at: Size) {
  require at < policy.rules.size
  claim every pins: Pins {
    if merge(policy, records, pins) returns merged {
      every rejection in merged.choices[at].rejected {
        (rejection.fault == :in_the_future) == rejection.shows_a_date_after(policy.as_of)
      }
    }
  }
}

// A rule that has a valid record has a winner, however old that is. If the record is fresh, the
// choice isn't marked, and whatever wins, supports or is a runner-up is within its shelf life. This
// is worded without `may_compete`, and by the dates that the result gives.
pub proof fn stale_values_are_a_last_resort(
  policy: Policy,
  records: [Record],
  at: Size,
  index: Size,
) {
  require at < policy.rules.size, index < records.size
  require records[index].is_valid(policy.rules[at], records, policy.as_of)
  claim every pins: Pins {
    if merge(policy, records, pins) returns merged {
      merged.choices[at].winner is not none
        and if not records[index].is_stale(policy.rules[at], policy.as_of) {
          not merged.choices[at].is_stale and every listed in merged.choices[at].candidates() {
            listed.is_within_shelf_life(policy.rules[at], policy.as_of)
          }
        }
    }
  } by {
    if merge(policy, records, pins) returns merged {
      stale_ones_give_way(merged.choices[at], index, policy.rules[at], records, policy.as_of)
    }
  }
}

// A field has an origin just if it has a value, and that names a record which gave that very value.
// It's the winner of the field's own rule, so the fields of a group all have the same origin.
pub proof fn origins_are_true(policy: Policy, records: [Record], field: Text) {
  claim every pins: Pins {
    if merge(policy, records, pins) returns merged {
      if merged.origin_of(field) is some(origin) {
        any record in records {
          origin.names(record)
            and record.gives(field)
            and merged.values.get(field) == record.values.get(field)
        }
      } else {
        not merged.values.has(field)
      }
    }
  } by {
    if merge(policy, records, pins) returns merged {
      origin_gave_the_value(merged, policy.rules, records, field)
    }
  }

  claim every pins: Pins {
    if merge(policy, records, pins) returns merged {
      every at, rule in policy.rules {
        if rule.covers(field) {
          merged.choice_for(field) is some(choice)
            and identical(choice, merged.choices[at])
            and merged.origin_of(field)
              == if merged.values.has(field) { choice.winner?.origin } else { none }
        }
      }
    }
  } by {
    if merge(policy, records, pins) returns merged {
      origin_is_the_winners(merged, policy.rules, field)
    }
  }
}

// No competing record that's more trusted, newer, older or better backed is passed over, if that's
// what the rule asks for and the winner isn't pinned. This is worded without `is_better`, so that a
// slip in that definition can't hide the same slip in the code.
pub proof fn nothing_better_is_passed_over(
  sources: [List<Text>],
  policy: Policy,
  records: [Record],
  at: Size,
  index: Size,
) {
  require policy.has_ranks(sources), at < policy.rules.size, index < records.size
  require records[index].may_compete(policy.rules[at], records, policy.as_of)
  claim every pins: Pins {
    if merge(policy, records, pins) returns merged {
      merged.choices[at].winner is some(winner)
        and (winner.is_pinned_in(pins)
          or not winner.wrongs(records[index], policy.rules[at], sources, records, policy.as_of))
    }
  } by {
    if merge(policy, records, pins) returns merged {
      winner_wrongs_nobody(
        merged.choices[at],
        records[index],
        policy.rules[at],
        sources,
        policy,
        records,
        pins_for(policy.rules[at], pins),
      )
    }
  }
}

// A choice lists a pin as unmet just if it was given for one of the choice's fields, and that field
// didn't come from the pinned record. So each of those pins is followed or unmet, and never both.
pub proof fn pins_are_followed_or_unmet(
  policy: Policy,
  records: [Record],
  pins: Pins,
  at: Size,
  pin: Pin,
) {
  require at < policy.rules.size
  claim if merge(policy, records, pins) returns merged {
    merged.choices[at].unmet_pins.has(pin)
      == (policy.rules[at].covers(pin.field)
        and pins.get(pin.field) == pin.record
        and not merged.has_followed(pin))
  }

  if merge(policy, records, pins) returns merged {
    unmet_unless_followed(merged, policy.rules, at, pins_for(policy.rules[at], pins), pin)
  }
}

// No pin on a rule's fields is unmet if one record that competes can meet them all.
pub proof fn pins_are_followed_if_they_can_be(
  policy: Policy,
  records: [Record],
  pins: Pins,
  at: Size,
  index: Size,
) {
  require at < policy.rules.size, index < records.size
  require records[index].may_compete(policy.rules[at], records, policy.as_of)
  require every field, pinned in pins {
    if policy.rules[at].covers(field) {
      pinned.source == records[index].source
        and pinned.id == records[index].id
        and records[index].gives(field)
    }
  }

  claim if merge(policy, records, pins) returns merged { merged.choices[at].unmet_pins.is_empty() }

  if merge(policy, records, pins) returns merged {
    winner_meets_them_all(
      merged.choices[at],
      index,
      policy.rules[at],
      policy,
      records,
      pins_for(policy.rules[at], pins),
    )
  }
}

// A choice only depends on the pins on its own fields.
pub proof fn pins_change_no_other_choice(
  policy: Policy,
  records: [Record],
  a: Pins,
  b: Pins,
  at: Size,
) {
  require at < policy.rules.size
  require every field in policy.rules[at].fields { a.get(field.name) == b.get(field.name) }
  claim if merge(policy, records, a) returns merged {
    if merge(policy, records, b) returns other { identical(merged.choices[at], other.choices[at]) }
  }

  if merge(policy, records, a) returns merged {
    if merge(policy, records, b) returns other {
      rule = policy.rules[at]
      same_pins(rule, a, b)
      same_choice(
        merged.choices[at],
        other.choices[at],
        policy,
        rule,
        records,
        records,
        pins_for(rule, a),
      )
    }
  }
}

// The result doesn't depend on the order of the pins, or on those for fields that no rule chooses.
// Nor does their order change a refusal.
pub proof fn only_pins_on_chosen_fields_matter(
  policy: Policy,
  records: [Record],
  a: Pins,
  b: Pins,
) {
  require every rule in policy.rules {
    every field in rule.fields { a.get(field.name) == b.get(field.name) }
  }

  claim if merge(policy, records, a) returns merged {
    if merge(policy, records, b) returns other { identical(merged, other) }
  }

  claim if a == b and merge(policy, records, a) fails refusal {
    if merge(policy, records, b) fails other { refusal == other }
  }

  same_merge(policy, records, records, a, b)
  if a == b { refused_alike(policy, records, records, a, b) }
}

// Taking away pins that are unmet doesn't change a choice's winner.
pub proof fn unmet_pins_never_decide(
  policy: Policy,
  records: [Record],
  fewer: Pins,
  more: Pins,
  at: Size,
) {
  require at < policy.rules.size
  require every field, pinned in fewer { more.get(field) == pinned }
  claim if merge(policy, records, more) returns merged {
    if merge(policy, records, fewer) returns other {
      if merged.choices[at].lists_dropped_pins_as_unmet(fewer, more) {
        merged.choices[at].winner == other.choices[at].winner
      }
    }
  }

  if merge(policy, records, more) returns merged {
    if merge(policy, records, fewer) returns other {
      if merged.choices[at].lists_dropped_pins_as_unmet(fewer, more) {
        same_winner(
          other.choices[at],
          merged.choices[at],
          policy.rules[at],
          policy,
          records,
          fewer,
          more,
        )
      }
    }
  }
}

// Any result that's saved as JSON reads back equal, and so does any choice or origin.
pub proof fn what_is_saved_reads_back(merged: Merged, choice: Choice, origin: Origin) {
  claim json.try_decode<Merged>(json.encode(merged)) == merged
  claim json.try_decode<Choice>(json.encode(choice)) == choice
  claim json.try_decode<Origin>(json.encode(origin)) == origin
}
