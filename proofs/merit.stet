// Shows that comparing scores compares the candidates as their strategies say.

part of choice

proof fn same_length(listed: Candidate, contender: Contender, rule: Rule) {
  require listed.is_for(contender, rule)
  claim listed.length(rule) == contender.offer.values.sum(value => visible_length(value))
}

proof fn same_pins_met(listed: Candidate, contender: Contender, rule: Rule, pins: [Pin]) {
  require listed.is_for(contender, rule)
  claim listed.pins_met(pins) == pins.count(pin => pin.is_met_in(contender.offer, rule))
}

proof fn scores_show_merit(
  a: Candidate,
  from_a: Contender,
  b: Candidate,
  from_b: Contender,
  strategy: Strategy,
  rule: Rule,
  policy: Policy,
) {
  require a.is_for(from_a, rule), b.is_for(from_b, rule)
  require policy.ranks(from_a.offer.origin.source), policy.ranks(from_b.offer.origin.source)
  claim a.is_better(b, strategy, rule, policy)
    == (score(policy, rule, strategy, from_a.offer, from_a.votes)
      > score(policy, rule, strategy, from_b.offer, from_b.votes))

  // Length is the one measure that the two add up over different lists.
  same_length(a, from_a, rule)
  same_length(b, from_b, rule)
}

proof fn same_last_resort(
  a: Candidate,
  from_a: Contender,
  b: Candidate,
  from_b: Contender,
  rule: Rule,
  as_of: Moment?,
) {
  require a.is_for(from_a, rule), b.is_for(from_b, rule), comes_before(from_a.offer, from_b.offer)
  require from_a.offer.standing == :current, from_b.offer.standing == :current
  require from_a.offer.is_marked_by(rule, as_of), from_b.offer.is_marked_by(rule, as_of)
  claim a.comes_first(b, rule)
}

// Whether the reason names the first count or score in which the two differ.
spec fn is_first_difference(reason: Reason, a: Contender, b: Contender, rule: Rule) -> Bool {
  if a.pins_met != b.pins_met { return reason == :pin }
  if a.scores == b.scores { return reason == :tie }
  a.scores.size == rule.tie_breakers.size + 1
    and b.scores.size == a.scores.size
    and any step in 0..a.scores.size {
      a.scores[step] != b.scores[step]
        and (every sooner in 0..step { a.scores[sooner] == b.scores[sooner] })
        and reason
          == if step == 0 {
            :strategy(rule.strategy)
          } else {
            :tie_breaker(rule.tie_breakers[step - 1])
          }
    }
}

proof fn the_reason_holds(
  a: Candidate,
  from_a: Contender,
  b: Candidate,
  from_b: Contender,
  reason: Reason,
  rule: Rule,
  policy: Policy,
  pins: [Pin],
) {
  require a.is_for(from_a, rule), from_a.is_scored(rule, policy, pins)
  require b.is_for(from_b, rule), from_b.is_scored(rule, policy, pins)
  require from_a.is_ahead_of(from_b), is_first_difference(reason, from_a, from_b, rule)
  claim a.beats(b, reason, rule, policy, pins)

  // Each candidate meets as many pins as its contender.
  same_pins_met(a, from_a, rule, pins)
  same_pins_met(b, from_b, rule, pins)
  scores_show_merit(a, from_a, b, from_b, rule.strategy, rule, policy)

  // The score after the strategy's is the first tie-breaker's, and so on.
  prove every at, strategy in rule.tie_breakers {
    a.is_better(b, strategy, rule, policy) == (from_a.scores[at + 1] > from_b.scores[at + 1])
      and b.is_better(a, strategy, rule, policy) == (from_b.scores[at + 1] > from_a.scores[at + 1])
  } by {
    scores_show_merit(a, from_a, b, from_b, strategy, rule, policy)  // When a is better.
    scores_show_merit(b, from_b, a, from_a, strategy, rule, policy)  // When b is.
  }

  if reason == :tie { same_last_resort(a, from_a, b, from_b, rule, policy.as_of) }
}

proof fn earlier_ones_outrank(
  later: Candidate,
  at: Int,
  ranked: [Contender],
  rule: Rule,
  policy: Policy,
  pins: [Pin],
) {
  require 0 <= at < ranked.size,
    later.is_for(ranked[at], rule),
    are_best_first(ranked, rule, policy, pins)
  claim every earlier: Candidate {
    every i in 0..at {
      if earlier.is_for(ranked[i], rule) { earlier.outranks(later, rule, policy, pins) }
    }
  } by {
    the_reason_holds(
      earlier,
      ranked[i],
      later,
      ranked[at],
      why_it_lost(ranked[at], ranked[i], rule),
      rule,
      policy,
      pins,
    )
  }
}

proof fn nothing_is_better_than_the_winner(
  choice: Choice,
  winner: Candidate,
  rule: Rule,
  policy: Policy,
  pins: [Pin],
) {
  require choice.is_in_order(rule, policy, pins),
    choice.winner is some(first) and identical(first, winner)
  claim every listed in choice.candidates() {
    listed.pins_met(pins) < winner.pins_met(pins)
      or (listed.pins_met(pins) == winner.pins_met(pins)
        and not listed.is_better(winner, rule.strategy, rule, policy))
  }
}

internal proof fn winner_wrongs_nobody(
  choice: Choice,
  rival: Record,
  rule: Rule,
  sources: [List<Text>],
  policy: Policy,
  records: [Record],
  pins: [Pin],
) {
  require policy.has_ranks(sources),
    choice.accounts_for(records, rule, policy.as_of),
    choice.is_in_order(rule, policy, pins)
  require any record in records { identical(record, rival) }
  require rival.may_compete(rule, records, policy.as_of)
  claim choice.winner is some(winner)
    and ((any pin in pins { winner.meets(pin) })
      or not winner.wrongs(rival, rule, sources, records, policy.as_of))

  prove any listed in choice.candidates() { listed.stands_for(rival, rule, records, policy.as_of) }

  if choice.winner is some(winner) {
    nothing_is_better_than_the_winner(choice, winner, rule, policy, pins)
  }
}
