// Makes one rule's choice among the offers.

part proofs/choice

import ./offer { Fault, Offer, all_fit, are_offers_of, same_validity, same_values, same_votes }
import ./policy { Policy, Rule, Strategy }
import ./ranking { Contender, deciding_step, rank }
import ./record { Origin, Record }

// One record's values for a rule's fields. `votes` counts the sources that agree, with its own.
pub data Candidate { origin: Origin, values: Map<Text, Text>, votes: Size }

// One record's values for a rule's fields, which weren't allowed to compete.
pub data Rejection { origin: Origin, values: Map<Text, Text>, fault: Fault }

// Why the winner won.
pub type Reason =
  | no_candidates  // No record has valid values, so there's no winner.
  | uncontested    // No valid candidate disagrees with it.
  | strategy(Strategy)
  | tie_breaker(Strategy)
  | tie  // Nothing in the rule could separate them, so the first by source and id was taken.

Reason is Shown {
  fn text(self) -> Text {
    match self {
      :no_candidates => "no valid candidates"
      :uncontested => "uncontested"
      :strategy(strategy) => "decided by {strategy.name}"
      :tie_breaker(strategy) => "tie broken by {strategy.name}"
      :tie => "tied, so taken in order of origin"
    }
  }
}

// A valid candidate that disagrees with the winner, and why the winner beat it.
pub data RunnerUp { candidate: Candidate, reason: Reason }

// The outcome of one rule.
pub data Choice {
  fields: List<Text>,
  winner: Candidate?,
  reason: Reason,  // If there are runners-up, it's why the winner beat the best of them.
  supporters: List<Candidate>,  // The other candidates that agree with the winner, best first.
  runners_up: List<RunnerUp>,  // Best first.
  rejected: List<Rejection>,
}

internal fn choose(policy: Policy, rule: Rule, offers: [Offer]) -> Choice {
  proved require all_fit(offers, rule, policy)
  claim if rule.repeats_no_field() { result.is_among(offers, rule) }

  var valid = List<Offer>(), rejected = List<Rejection>()
  for at, offer in offers {
    invariant every kept in valid { kept.is_valid(rule) and offers.has(kept) }
    invariant every i in 0..at {
      if offers[i].is_valid(rule) { valid.has(offers[i]) }
    }

    if offer.fault(rule) is some(fault) {
      rejected.push(Rejection { origin: offer.origin, values: offer.named_values(rule), fault })
    } else {
      valid.push(offer)
    }
  }

  fields = rule.fields.map(field => field.name)
  ranked = rank(policy, rule, valid)
  best = ranked.first() else return Choice {
    fields,
    winner: none,
    reason: :no_candidates,
    supporters: [],
    runners_up: [],
    rejected,
  }

  var supporters = List<Candidate>(), runners_up = List<RunnerUp>()
  for other in ranked[1..] {
    if other.agrees_with(best) {
      supporters.push(candidate(rule, other))
    } else {
      reason = reason_at(rule, deciding_step(best, other))
      runners_up.push(RunnerUp { candidate: candidate(rule, other), reason })
    }
  }

  Choice {
    fields,
    winner: candidate(rule, best),
    reason: runners_up.first()?.reason else :uncontested,
    supporters,
    runners_up,
    rejected,
  }
}

fn reason_at(rule: Rule, step: Size?) -> Reason {
  proved require (step else 0) <= rule.tie_breakers.size

  match step {
    none => :tie
    some(0) => :strategy(rule.strategy)
    some(later) => :tie_breaker(rule.tie_breakers[later - 1])
  }
}

fn candidate(rule: Rule, contender: Contender) -> Candidate {
  proved require contender.offer.values.size == rule.fields.size

  offer = contender.offer
  Candidate { origin: offer.origin, values: offer.named_values(rule), votes: contender.votes }
}

// The claims are written in terms of these definitions.

internal spec fn Choice.is_among(self, offers: [Offer], rule: Rule) -> Bool {
  if @winner is some(winner) {
    any offer in offers {
      offer.is_valid(rule)
        and winner.origin == offer.origin
        and offer.is_named_in(winner.values, rule)
        and offer.has_votes(winner.votes, rule, offers)
    }
  } else {
    every offer in offers { not offer.is_valid(rule) }
  }
}

internal spec fn Choice.stays_within(self, rule: Rule) -> Bool {
  @winner is not some(winner) or every field, _ in winner.values { rule.covers(field) }
}

internal spec fn Choice.is_drawn_from(self, records: [Record], rule: Rule) -> Bool {
  @stays_within(rule)
    and if @winner is some(winner) {
      any record in records {
        winner.origin.names(record)
          and record.may_compete(rule)
          and record.supplies(winner.values, rule)
          and record.has_votes(winner.votes, rule, records)
      }
    } else {
      every record in records { not record.may_compete(rule) }
    }
}
