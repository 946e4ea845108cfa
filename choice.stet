// Makes one rule's choice among the offers.

part merit, proofs/choice, proofs/merit, proofs/pinned

import json { Json }
import ./blank { visible_length }
import ./fault { Fault }
import ./offer {
  Offer, all_fit, are_offers_of, comes_before, has_fresh_offer, same_eligibility, same_votes,
  stale_have_a_fresh_rival,
}
import ./pin { Pin, Pins, pins_on }
import ./policy { Field, Policy, Rule, Strategy }
import ./ranking { Contender, are_best_first, rank, score }
import ./record { FieldDate, Origin, Record, has_fresh_record }

// One record's values for a rule's fields. `votes` counts the sources that agree, with its own.
// `date` is the earliest date of those values, or none if one of them has no date.
pub data Candidate { origin: Origin, values: Map<Text, Text>, date: Moment? = none, votes: Size }

// One record's values for a rule's fields, which weren't allowed to compete.
pub data Rejection {
  origin: Origin,
  values: Map<Text, Text>,
  date: Moment? = none,
  fault: Fault,
  // If the record is in the future only by its field dates, this is the latest of them.
  future_field: FieldDate? = none,
}

// Why the winner won.
pub type Reason =
  | no_candidates  // No record has valid values, so there's no winner.
  | uncontested    // No candidate that competes disagrees with it.
  | pin            // It meets more of the merge's pins than the other does.
  | strategy(Strategy)
  | tie_breaker(Strategy)
  | tie  // Nothing in the rule could separate them, so the first by source and id was taken.

Reason is Json

Reason is Shown {
  fn text(self) -> Text {
    match self {
      :no_candidates => "no valid candidates"
      :uncontested => "uncontested"
      :pin => "decided by pin"
      :strategy(strategy) => "decided by {strategy.name}"
      :tie_breaker(strategy) => "tie broken by {strategy.name}"
      :tie => "tied, so taken in order of origin"
    }
  }
}

// A candidate that competes and disagrees with the winner, and why the winner beat it.
pub data RunnerUp { candidate: Candidate, reason: Reason }

// The outcome of one rule.
pub data Choice is Json {
  fields: List<Text>,
  winner: Candidate?,
  reason: Reason,  // If there are runners-up, it's why the winner beat the best of them.
  supporters: List<Candidate>,  // The other candidates that agree with the winner, best first.
  runners_up: List<RunnerUp>,  // Best first.
  rejected: List<Rejection>,
  is_stale: Bool = false,      // Every candidate is stale, so the winner should be confirmed.
  unmet_pins: List<Pin> = [],  // The pins on these fields that weren't followed.
}

internal fn choose(policy: Policy, rule: Rule, offers: [Offer], pins: [Pin]) -> Choice {
  proved require rule.repeats_no_field(), all_fit(offers, rule, policy)
  proved require offers.strictly_sorted(comes_before)
  claim result.is_in_order(rule, policy, pins) and result.lists_unmet(pins)
  claim result.fields == rule.fields.map(field => field.name)
  claim result.shows(offers, rule)
  claim result.splits_by_agreement(rule)
  claim result.is_stale == (result.winner is not none and not has_fresh_offer(offers, rule))

  // What's rejected has no say in the rest.
  claim result.only_rejections_differ(
    settle(policy, rule, rank(policy, rule, sift(rule, offers).0, pins), pins, rejected: [])
  )

  (competing, rejected) = sift(rule, offers)

  // This keeps an importer's search short.
  proof the_competing_still_compete(competing, offers, rule)
  ranked = rank(policy, rule, competing, pins)
  choice = settle(policy, rule, ranked, pins, rejected)
  proof candidates_show_offers(choice.candidates(), ranked, competing, offers, rule)
  choice
}

// Separates the offers that may compete from those that may not.
fn sift(rule: Rule, offers: [Offer]) -> (List<Offer>, List<Rejection>) {
  proved require rule.repeats_no_field()
  proved require every offer in offers { offer.values.size == rule.fields.size }
  proved require offers.strictly_sorted(comes_before)
  claim are_the_competing(result.0, offers, rule) and result.0.strictly_sorted(comes_before)
  claim show_rejected_offers(result.1, offers, rule)

  has_fresh_rival = stale_have_a_fresh_rival(offers, rule)
  var competing = List<Offer>(), rejected = List<Rejection>()
  for at, offer in offers {
    invariant every listed in rejected {
      any i in 0..at { listed.shows(offers[i], rule, offers) }
    }

    // No offer that's rejected is left out.
    invariant every i in 0..at {
      if not offers[i].may_compete(rule, offers) {
        any listed in rejected { listed.shows(offers[i], rule, offers) }
      }
    }

    if offer.fault(rule, has_fresh_rival) is some(fault) {
      rejection = Rejection {
        origin: offer.origin,
        values: offer.named_values(rule),
        date: offer.date,
        fault,
        future_field: offer.standing.future_field(),
      }

      prove rejection.shows(offer, rule, offers)  // Both invariants follow from this.
      rejected.push(rejection)
    } else {
      competing.push(offer)
    }
  }

  (competing, rejected)
}

// Builds the choice from the offers that were ranked and those that were rejected.
fn settle(
  policy: Policy,
  rule: Rule,
  ranked: [Contender],
  pins: [Pin],
  take rejected: List<Rejection>,
) -> Choice {
  proved require rule.repeats_no_field()
  proved require every contender in ranked { contender.fits(rule) }
  proved require are_best_first(ranked, rule, policy, pins)
  claim result.fields == rule.fields.map(field => field.name)
  claim result.is_in_order(rule, policy, pins) and result.lists_unmet(pins)
  claim are_made_from(result.candidates(), ranked, rule)
  claim result.splits_by_agreement(rule)
  claim (result.winner is none) == ranked.is_empty()
  claim result.is_stale == (ranked.first() is some(best) and best.offer.is_stale)
  claim identical(result.rejected, rejected)

  (winner, supporters, runners_up) = place(policy, rule, ranked, pins)
  reason: Reason = if winner is none {
    :no_candidates
  } else {
    runners_up.first()?.reason else :uncontested
  }

  unmet_pins = pins.filter(
    pin => winner is not some(chosen) or not pin.is_met_by(chosen.origin, chosen.values)
  )
  Choice {
    fields: rule.fields.map(field => field.name),
    winner,
    reason,
    supporters,
    runners_up,
    rejected,
    // A stale offer only competes if they all are.
    is_stale: ranked.first()?.offer.is_stale else false,
    unmet_pins,
  }
}

// Makes the first contender the winner, and each of the others a supporter or a runner-up.
fn place(
  policy: Policy,
  rule: Rule,
  ranked: [Contender],
  pins: [Pin],
) -> (Candidate?, List<Candidate>, List<RunnerUp>) {
  proved require rule.repeats_no_field()
  proved require every contender in ranked { contender.fits(rule) }
  proved require are_best_first(ranked, rule, policy, pins)
  claim if result.0 is some(winner) {
    are_placed(winner, result.1, result.2, ranked, rule, policy, pins)
  } else {
    ranked.is_empty() and result.1.is_empty() and result.2.is_empty()
  }

  best = ranked.first() else return (none, [], [])
  winner = candidate(rule, best)
  var supporters = List<Candidate>(), runners_up = List<RunnerUp>()
  for at in 1..ranked.size {
    invariant every supporter in supporters {
      supporter.agrees_with(winner, rule) and any i in 1..at { supporter.is_for(ranked[i], rule) }
    }

    invariant every loser in runners_up {
      not loser.candidate.agrees_with(winner, rule)
        and any i in 1..at { loser.candidate.is_for(ranked[i], rule) }
    }

    // No contender is left out.
    invariant every i in 1..at {
      (any supporter in supporters { supporter.is_for(ranked[i], rule) })
        or any loser in runners_up { loser.candidate.is_for(ranked[i], rule) }
    }

    other = candidate(rule, ranked[at])
    proof earlier_ones_outrank(other, at, ranked, rule, policy, pins)
    if ranked[at].agrees_with(best) {
      supporters.push(other)
    } else {
      reason = why_it_lost(ranked[at], best, rule)
      proof the_reason_holds(winner, best, other, ranked[at], reason, rule, policy, pins)
      runners_up.push(RunnerUp { candidate: other, reason })
    }
  }

  (winner, supporters, runners_up)
}

// Returns the first thing that tells a contender from one that's ranked ahead of it. Every reason
// for losing is found here, in the order in which `rank` compares them.
fn why_it_lost(loser: Contender, ahead: Contender, rule: Rule) -> Reason {
  proved require ahead.scores.size == loser.scores.size == rule.tie_breakers.size + 1
  claim is_first_difference(result, ahead, loser, rule)

  if ahead.pins_met != loser.pins_met { return :pin }
  if ahead.scores.first() != loser.scores.first() { return :strategy(rule.strategy) }
  for at, strategy in rule.tie_breakers {
    if ahead.scores.get(at + 1) != loser.scores.get(at + 1) { return :tie_breaker(strategy) }
  }

  :tie
}

fn candidate(rule: Rule, contender: Contender) -> Candidate {
  proved require rule.repeats_no_field(), contender.fits(rule)
  claim result.is_for(contender, rule)

  offer = contender.offer
  values = offer.named_values(rule)
  Candidate { origin: offer.origin, values, date: offer.date, votes: contender.votes }
}

// The claims are written in terms of these definitions.

// The winner, the supporters and the runners-up.
pub spec fn Choice.candidates(self) -> [Candidate] {
  winner = @winner else return []
  [winner] + @supporters + @runners_up.map(loser => loser.candidate)
}

// Whether it names a record that competes, and has just that record's values, gaps, date and votes.
pub spec fn Candidate.stands_for(
  self,
  record: Record,
  rule: Rule,
  records: [Record],
  as_of: Moment?,
) -> Bool {
  opaque
  @origin.names(record)
    and record.may_compete(rule, records, as_of)
    and record.supplies(@values, rule)
    and rule.covers_all(@values)
    and record.has_date(@date, rule)
    and record.has_votes(@votes, rule, records, as_of)
}

// Whether it names a record that can't compete, and has just its values, date and first fault.
pub spec fn Rejection.stands_for(
  self,
  record: Record,
  rule: Rule,
  records: [Record],
  as_of: Moment?,
) -> Bool {
  opaque
  @origin.names(record)
    and record.has_part(rule)
    and not record.may_compete(rule, records, as_of)
    and record.supplies(@values, rule)
    and rule.covers_all(@values)
    and record.has_date(@date, rule)
    and record.first_fault_is(@fault, rule, records, as_of)
    and record.has_future_field(@future_field, as_of)
}

// Whether all that it lists comes from the records, and it leaves out none that has a value.
pub spec fn Choice.accounts_for(self, records: [Record], rule: Rule, as_of: Moment?) -> Bool {
  opaque
  list_competing_records(@candidates(), records, rule, as_of)
    and list_rejected_records(@rejected, records, rule, as_of)
}

pub spec fn list_competing_records(
  candidates: [Candidate],
  records: [Record],
  rule: Rule,
  as_of: Moment?,
) -> Bool {
  (every listed in candidates {
    any record in records { listed.stands_for(record, rule, records, as_of) }
  })
    and every record in records {
      if record.may_compete(rule, records, as_of) {
        any listed in candidates { listed.stands_for(record, rule, records, as_of) }
      }
    }
}

pub spec fn list_rejected_records(
  rejected: [Rejection],
  records: [Record],
  rule: Rule,
  as_of: Moment?,
) -> Bool {
  (every listed in rejected {
    any record in records { listed.stands_for(record, rule, records, as_of) }
  })
    and every record in records {
      if record.has_part(rule) and not record.may_compete(rule, records, as_of) {
        any listed in rejected { listed.stands_for(record, rule, records, as_of) }
      }
    }
}

pub spec fn Choice.is_marked_truly(self, records: [Record], rule: Rule, as_of: Moment?) -> Bool {
  @is_stale == (@winner is not none and not has_fresh_record(records, rule, as_of))
}

// Whether it lists just those of the pins that its winner doesn't meet, in their order.
pub spec fn Choice.lists_unmet(self, pins: [Pin]) -> Bool {
  opaque
  winner = @winner else return @unmet_pins == pins
  @unmet_pins == pins.filter(pin => not winner.meets(pin))
}

// Whether it lists as unmet each pin in `more` whose field has none in `fewer`.
internal spec fn Choice.lists_dropped_pins_as_unmet(self, fewer: Pins, more: Pins) -> Bool {
  every field, record in more { fewer.has(field) or @unmet_pins.has(Pin { field, record }) }
}

pub spec fn Candidate.is_within_shelf_life(self, rule: Rule, as_of: Moment?) -> Bool {
  life = rule.shelf_life_of(@origin.source) else return true
  now = as_of else return true
  @date is some(date) and date.micros() + life.micros() >= now.micros()
}

// Whether a reader can see one of the record's dates that's after the as-of time.
pub spec fn Rejection.shows_a_date_after(self, as_of: Moment?) -> Bool {
  as_of is some(now) and (@future_field?.date else @origin.updated) is some(date) and date > now
}

pub spec fn Choice.only_rejections_differ(self, other: Choice) -> Bool {
  identical(self, Choice { ..other, rejected: @rejected })
}

// Whether two candidates have gaps in the same fields, and equal keys in the others.
pub spec fn Candidate.agrees_with(self, other: Candidate, rule: Rule) -> Bool {
  opaque
  every field in rule.fields {
    if @values.has(field.name) and other.values.has(field.name) {
      field.key(@values[field.name]) == field.key(other.values[field.name])
    } else {
      @values.has(field.name) == other.values.has(field.name)
    }
  }
}

// Whether the supporters agree with the winner, and the runners-up don't.
pub spec fn Choice.splits_by_agreement(self, rule: Rule) -> Bool {
  opaque
  winner = @winner else return @supporters.is_empty() and @runners_up.is_empty()
  (every supporter in @supporters { supporter.agrees_with(winner, rule) })
    and every loser in @runners_up { not loser.candidate.agrees_with(winner, rule) }
}
