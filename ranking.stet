// Puts the offers that compete in order, from the best to the worst.

part proofs/ranking

import ./offer { Offer, all_back, all_fit, comes_before }
import ./pin { Pin, count_met }
import ./policy { Policy, Rule, Strategy }
import ./votes { Ballot, all_cast, ballot_for, ballots_stand_for_offers, count_votes }

// An offer, with a score for its rule's strategy and then one for each tie-breaker. A higher score
// is better, and meeting more pins comes before any score.
internal data Contender {
  offer: Offer,
  ballot: Ballot,
  votes: Size,
  pins_met: Size,
  scores: List<i128>,
}

internal fn Contender.agrees_with(self, other: Contender) -> Bool {
  @ballot.keys == other.ballot.keys
}

// Offers that tie at every step stay in the order that they're given in.
internal fn rank(policy: Policy, rule: Rule, offers: [Offer], pins: [Pin]) -> List<Contender> {
  proved require rule.repeats_no_field()
  proved require all_fit(offers, rule, policy), every offer in offers { offer.standing == :current }
  claim result.size == offers.size
  claim every contender in result { offers.has(contender.offer) and contender.fits(rule) }

  claim every offer in offers {
    any contender in result { contender.offer == offer }
  }

  claim if offers.strictly_sorted(comes_before) { are_best_first(result, rule, policy, pins) }
  claim if every offer in offers { offer.may_compete(rule, offers) } {
    every contender in result { contender.offer.has_votes(contender.votes, rule, offers) }
  }

  steps = rule.steps()
  ballots = offers.map(offer => ballot_for(rule, offer))
  votes = count_votes(ballots)
  prove if every offer in offers { offer.may_compete(rule, offers) } {
    every at, offer in offers { offer.has_votes(votes[at], rule, offers) }
  } by {
    prove every at, offer in offers { offer.has_votes(votes[at], rule, offers) } by {
      prove every sources: Set<Text> {
        if all_cast(sources, ballots[at].keys, ballots) { all_back(sources, offer, rule, offers) }
      } by {
        ballots_stand_for_offers(sources, at, rule, offers, ballots)
      }
    }
  }

  var contenders = List<Contender>()
  for at, offer in offers {
    invariant contenders.size == at and every i in 0..at {
      contenders[i].offer == offers[i]
        and contenders[i].votes == votes[i]
        and contenders[i].fits(rule)
        and contenders[i].is_scored(rule, policy, pins)
    }

    scores = steps.map(step => score(policy, rule, step, offer, votes[at]))
    pins_met = count_met(pins, offer, rule)
    contenders.push(Contender { offer, ballot: ballots[at], votes: votes[at], pins_met, scores })
  }

  best_first(contenders)
}

fn best_first(take contenders: List<Contender>) -> List<Contender> {
  spec given = old contenders
  claim is_permutation(result, given)
  claim if every j in 0..given.size {
    every i in 0..j { given[i].wins_a_tie_with(given[j]) }
  } {
    every j in 0..result.size {
      every i in 0..j { result[i].is_ahead_of(result[j]) }
    }
  }

  proof contenders_can_be_sorted(contenders)

  // The sort is stable, which is what settles a full tie.
  contenders.sort_with(scores_higher)
  contenders
}

fn scores_higher(a: Contender, b: Contender) -> Bool {
  if a.pins_met != b.pins_met { a.pins_met > b.pins_met } else { a.scores > b.scores }
}

internal fn score(
  policy: Policy,
  rule: Rule,
  strategy: Strategy,
  offer: Offer,
  votes: Size,
) -> i128 {
  proved require policy.ranks(offer.origin.source)

  match strategy {
    :most_trusted => policy.trust(rule, offer.origin.source)
    :newest => offer.recency()
    :oldest => offer.seniority()
    :most_votes => votes
    :most_complete => offer.filled_count()
    :longest => offer.length()
  }
}

// The claims are written in terms of these definitions.

internal spec fn Contender.fits(self, rule: Rule) -> Bool {
  @ballot.is_for(@offer, rule) and @scores.size == rule.tie_breakers.size + 1
}

internal spec fn Contender.is_scored(self, rule: Rule, policy: Policy, pins: [Pin]) -> Bool {
  opaque
  policy.ranks(@offer.origin.source)
    and @offer.standing == :current
    and @offer.is_marked_by(rule, policy.as_of)
    and @pins_met == pins.count(pin => pin.is_met_in(@offer, rule))
    and @scores.size == rule.tie_breakers.size + 1
    and @scores[0] == score(policy, rule, rule.strategy, @offer, @votes)
    and every at, step in rule.tie_breakers {
      @scores[at + 1] == score(policy, rule, step, @offer, @votes)
    }
}

internal spec fn Contender.is_ahead_of(self, other: Contender) -> Bool {
  opaque
  if @pins_met != other.pins_met { return @pins_met > other.pins_met }
  @scores > other.scores or (@scores == other.scores and @wins_a_tie_with(other))
}

// It's opaque so that the proof about sorting stays short enough for an importer to redo.
internal spec fn Contender.wins_a_tie_with(self, other: Contender) -> Bool {
  opaque
  comes_before(@offer, other.offer)
}

internal spec fn are_best_first(
  ranked: [Contender],
  rule: Rule,
  policy: Policy,
  pins: [Pin],
) -> Bool {
  every at, contender in ranked {
    contender.is_scored(rule, policy, pins)
      and every ahead in 0..at { ranked[ahead].is_ahead_of(contender) }
  }
}
