// Builds one best record from several records that are known to describe the same thing.

pub module

// Only a caller's own `is_valid` or `key` function can make a merge panic. No guard may need a
// claim to prove it, or each importer's release has to prove that claim too (see test/importer.sh).
must not panic

part laws, names, proofs/names, proofs/survivor

import json { Json }
import ./blank { is_blank_value }
import ./choice {
  choice_is_among_records, choose, only_current_offers_decide, same_winner, stale_ones_give_way,
  winner_is_a_record, winner_meets_them_all, winner_wrongs_nobody,
}
import ./fault
import ./offer {
  Offer, all_fit, are_offers_of, comes_before, offers_for, offers_ignore_order, same_current_offers,
  same_freshness,
}
import ./pin { pins_for, same_pins }
import ./policy { share_no_field }
import ./quoting { show_name }
import ./record { have_same_records }
import ./report { report_lines }
import ./versions { Standing, adds_nothing_current, are_standings, find_standings }

pub type Record = record.Record
pub type Origin = record.Origin
pub type FieldDate = record.FieldDate

pub type RecordId = pin.RecordId
pub type Pins = pin.Pins
pub type Pin = pin.Pin

pub type Field = policy.Field
pub type Strategy = policy.Strategy
pub type Rule = policy.Rule
pub type Policy = policy.Policy
pub type PolicyError = policy.PolicyError

pub type Candidate = choice.Candidate
pub type Reason = choice.Reason
pub type RunnerUp = choice.RunnerUp
pub type Fault = fault.Fault
pub type Rejection = choice.Rejection
pub type Choice = choice.Choice

// The combined record, and one choice for each of the policy's rules, in their order.
pub data Merged is Json { values: Map<Text, Text>, choices: List<Choice> }

// Combines records that all describe the same thing. `pins` says which record a field should come
// from, in this merge alone.
pub fn merge(policy: Policy, records: [Record], pins: Pins = Map()) -> Merged fails NotInPolicy {
  claim fails == not mentions_all(policy, records, pins)
  claim if fails refusal { refusal.lists_strangers(policy, records, pins) }
  claim if succeeds { result.choices.size == policy.rules.size }
  claim if succeeds {
    every at, rule in policy.rules {
      result.choices[at].fields == rule.fields.map(field => field.name)
    }
  }

  // No field is made up.
  claim if succeeds {
    every field, _ in result.values {
      any rule in policy.rules { rule.covers(field) }
    }
  }

  // No blank is ever in the combined record.
  claim if succeeds {
    every _, value in result.values { not is_blank_value(value) }
  }

  // All of a rule's values are those of one record that competes, which is the one that's named,
  // and each source that agrees with it counts once. They're only left empty if none competes.
  claim if succeeds {
    every at, rule in policy.rules {
      if result.choices[at].winner is some(winner) {
        any record in records {
          winner.origin.names(record)
            and record.may_compete(rule, records, policy.as_of)
            and record.supplies(result.values, rule)
            and record.has_votes(winner.votes, rule, records, policy.as_of)
        }
      } else {
        (every record in records { not record.may_compete(rule, records, policy.as_of) })
          and every field in rule.fields { not result.values.has(field.name) }
      }
    }
  }

  // Each candidate and rejection has the values of the record that it names, and no record that has
  // a value for the rule is left out.
  claim if succeeds {
    every at, rule in policy.rules { result.choices[at].accounts_for(records, rule, policy.as_of) }
  }

  // A choice is marked just when it has a winner, and no valid record is fresh.
  claim if succeeds {
    every at, rule in policy.rules {
      result.choices[at].is_marked_truly(records, rule, policy.as_of)
    }
  }

  // The supporters agree with the winner, and the runners-up don't.
  claim if succeeds {
    every at, rule in policy.rules { result.choices[at].splits_by_agreement(rule) }
  }

  // The winner beats every other candidate, by the pins, the strategy and then the tie-breakers.
  // Each reason is the first of those that tells two apart, and the choice's own is about the best
  // runner-up.
  claim if succeeds {
    every at, rule in policy.rules {
      result.choices[at].is_in_order(rule, policy, pins_for(rule, pins))
    }
  }

  // A choice lists just the pins on its fields that its winner doesn't meet.
  claim if succeeds {
    every at, rule in policy.rules { result.choices[at].lists_unmet(pins_for(rule, pins)) }
  }

  // The combined record has just what the winners have.
  claim if succeeds { are_the_winners(result.values, result.choices, policy.rules) }

  // The records only reach the result through their offers, which is why their order can't matter.
  claim if succeeds { identical(result.values, winning_values(result.choices)) }
  claim if succeeds {
    every at, rule in policy.rules {
      is_the_choice(result.choices[at], policy, rule, records, pins_for(rule, pins))
    }
  }

  check_names(policy, records, pins)
  standings = find_standings(records, policy.as_of)
  choices =
    policy.rules.map(rule => choose_among(policy, rule, records, standings, pins_for(rule, pins)))
  values = winning_values(choices)
  proof rules_stay_apart(policy.rules, choices, values)

  // Without this, the proof is too long for a program with its own functions to redo.
  proof values_are_from_records(policy.rules, choices, values, records, policy.as_of)
  Merged { values, choices }
}

fn choose_among(
  policy: Policy,
  rule: Rule,
  records: [Record],
  standings: [Standing],
  pins: [Pin],
) -> Choice {
  proved require are_standings(standings, records, policy.as_of)
  proved require rule.repeats_no_field(), every record in records { policy.ranks(record.source) }
  claim is_the_choice(result, policy, rule, records, pins)
  claim result.fields == rule.fields.map(field => field.name)
  claim result.is_marked_truly(records, rule, policy.as_of)
  claim result.is_in_order(rule, policy, pins) and result.splits_by_agreement(rule)
  claim result.lists_unmet(pins)
  claim result.accounts_for(records, rule, policy.as_of)
    and result.is_drawn_from(records, rule, policy.as_of)

  offers = offers_for(rule, records, standings, policy.as_of)
  chosen = choose(policy, rule, offers, pins)
  proof choice_is_among_records(chosen, rule, offers, records, policy.as_of)
  proof same_freshness(rule, offers, records, policy.as_of)
  proof winner_is_a_record(chosen, rule, records, policy.as_of)
  chosen
}

fn winning_values(choices: [Choice]) -> Map<Text, Text> {
  claim are_gathered(result, choices)

  var values = Map<Text, Text>()
  for choice in choices {
    winner = choice.winner else continue
    for field, value in winner.values { values[field] = value }
  }

  values
}

// Returns the choice that covers a field, or none if no rule does.
pub fn Merged.choice_for(self, field: Str) -> read Choice? {
  claim if result is some(found) {
    found.fields.has(field) and any choice in @choices { identical(choice, found) }
  } else {
    every choice in @choices { not choice.fields.has(field) }
  }

  @choices.first_where(choice => choice.fields.has(field))
}

// Returns the record that a field's value came from, or none if the field has no value.
pub fn Merged.origin_of(self, field: Str) -> Origin? {
  winner = try (try @choice_for(field)).winner
  if winner.values.has(field) { winner.origin } else { none }
}

// Returns a report of every choice, for a person to read.
pub fn Merged.explain(self) -> Text { @choices.flat_map(choice => report_lines(choice)).join("\n") }

// Whether the pinned field has a value, which came from the pinned record.
pub spec fn Merged.has_followed(self, pin: Pin) -> Bool {
  @origin_of(pin.field) is some(origin)
    and origin.source == pin.record.source
    and origin.id == pin.record.id
}

// Whether two results have the same values, and the same choices but for what those reject.
spec fn Merged.only_rejections_differ(self, other: Merged) -> Bool {
  @values == other.values
    and @choices.size == other.choices.size
    and every at, choice in @choices { choice.only_rejections_differ(other.choices[at]) }
}

// Whether it's just what `choose` makes of the records' offers.
spec fn is_the_choice(
  choice: Choice,
  policy: Policy,
  rule: Rule,
  records: [Record],
  pins: [Pin],
) -> Bool {
  opaque
  any offers: List<Offer> {
    are_offers_of(offers, rule, records, policy.as_of)
      and is_choice_of(choice, policy, rule, offers, pins)
  }
}

spec fn is_choice_of(
  choice: Choice,
  policy: Policy,
  rule: Rule,
  offers: [Offer],
  pins: [Pin],
) -> Bool {
  rule.repeats_no_field()
    and all_fit(offers, rule, policy)
    and offers.strictly_sorted(comes_before)
    and choose(policy, rule, offers, pins) returns _
    and identical(choice, choose(policy, rule, offers, pins))
}

spec fn are_the_winners(values: Map<Text, Text>, choices: [Choice], rules: [Rule]) -> Bool {
  choices.size == rules.size and every at, rule in rules {
    every field in rule.fields {
      if choices[at].winner is some(winner) {
        values.get(field.name) == winner.values.get(field.name)
      } else {
        not values.has(field.name)
      }
    }
  }
}

// Each value is one that some choice made, and each field that was chosen is there.
spec fn are_gathered(values: Map<Text, Text>, choices: [Choice]) -> Bool {
  (every field, value in values {
    any choice in choices {
      choice.winner is some(winner) and winner.values.get(field) == value
    }
  })
    and every choice in choices {
      if choice.winner is some(winner) {
        every field, _ in winner.values { values.has(field) }
      }
    }
}
