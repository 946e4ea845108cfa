// Shows that a choice among contenders is one among their offers, and so among their records.

part of choice

spec fn Candidate.is_for(self, contender: Contender, rule: Rule) -> Bool {
  opaque
  @origin == contender.offer.origin
    and @date == contender.offer.date
    and @votes == contender.votes
    and contender.offer.is_named_in(@values, rule)
    and @values.size == contender.offer.filled_count()
}

spec fn are_made_from(candidates: [Candidate], ranked: [Contender], rule: Rule) -> Bool {
  (every listed in candidates {
    any contender in ranked { listed.is_for(contender, rule) }
  })
    and every contender in ranked {
      any listed in candidates { listed.is_for(contender, rule) }
    }
}

// Whether the first contender wins, and each other is in the right list, and in order there.
spec fn are_placed(
  winner: Candidate,
  supporters: [Candidate],
  runners_up: [RunnerUp],
  ranked: [Contender],
  rule: Rule,
  policy: Policy,
  pins: [Pin],
) -> Bool {
  ranked.size > 0
    and winner.is_for(ranked[0], rule)
    and (every at, supporter in supporters {
      supporter.agrees_with(winner, rule)
        and (any i in 1..ranked.size { supporter.is_for(ranked[i], rule) })
        and winner.outranks(supporter, rule, policy, pins)
        and every ahead in 0..at { supporters[ahead].outranks(supporter, rule, policy, pins) }
    })
    and (every at, loser in runners_up {
      not loser.candidate.agrees_with(winner, rule)
        and (any i in 1..ranked.size { loser.candidate.is_for(ranked[i], rule) })
        and winner.beats(loser.candidate, loser.reason, rule, policy, pins)
        and every ahead in 0..at {
          runners_up[ahead].candidate.outranks(loser.candidate, rule, policy, pins)
        }
    })
    and every i in 1..ranked.size {
      (any supporter in supporters { supporter.is_for(ranked[i], rule) })
        or any loser in runners_up { loser.candidate.is_for(ranked[i], rule) }
    }
}

spec fn are_the_competing(competing: [Offer], offers: [Offer], rule: Rule) -> Bool {
  (every kept in competing { kept.may_compete(rule, offers) and offers.has(kept) })
    and every offer in offers {
      if offer.may_compete(rule, offers) { competing.has(offer) }
    }
}

spec fn Candidate.shows(self, offer: Offer, rule: Rule, offers: [Offer]) -> Bool {
  opaque
  offer.may_compete(rule, offers)
    and @origin == offer.origin
    and @date == offer.date
    and offer.is_named_in(@values, rule)
    and offer.has_votes(@votes, rule, offers)
}

spec fn Rejection.shows(self, offer: Offer, rule: Rule, offers: [Offer]) -> Bool {
  opaque
  not offer.may_compete(rule, offers)
    and @origin == offer.origin
    and @date == offer.date
    and offer.is_named_in(@values, rule)
    and offer.first_fault_is(@fault, rule)
    and @future_field == offer.standing.future_field()
}

spec fn show_competing_offers(candidates: [Candidate], offers: [Offer], rule: Rule) -> Bool {
  (every listed in candidates {
    any offer in offers { listed.shows(offer, rule, offers) }
  })
    and every offer in offers {
      if offer.may_compete(rule, offers) {
        any listed in candidates { listed.shows(offer, rule, offers) }
      }
    }
}

spec fn show_rejected_offers(rejected: [Rejection], offers: [Offer], rule: Rule) -> Bool {
  (every listed in rejected {
    any offer in offers { listed.shows(offer, rule, offers) }
  })
    and every offer in offers {
      if not offer.may_compete(rule, offers) {
        any listed in rejected { listed.shows(offer, rule, offers) }
      }
    }
}

internal spec fn Choice.shows(self, offers: [Offer], rule: Rule) -> Bool {
  opaque
  show_competing_offers(@candidates(), offers, rule)
    and show_rejected_offers(@rejected, offers, rule)
}

// Each offer that competes still does once the rejected ones are taken away.
proof fn the_competing_still_compete(competing: [Offer], offers: [Offer], rule: Rule) {
  require are_the_competing(competing, offers, rule)
  claim every offer in competing { offer.may_compete(rule, competing) }
}

// A rejected offer has no vote, so leaving it out changes no count.
proof fn votes_ignore_the_rejected(
  votes: Int,
  offer: Offer,
  competing: [Offer],
  offers: [Offer],
  rule: Rule,
) {
  require are_the_competing(competing, offers, rule), offer.has_votes(votes, rule, competing)
  claim offer.has_votes(votes, rule, offers)
}

proof fn candidates_show_offers(
  candidates: [Candidate],
  ranked: [Contender],
  competing: [Offer],
  offers: [Offer],
  rule: Rule,
) {
  require are_made_from(candidates, ranked, rule), are_the_competing(competing, offers, rule)
  require every contender in ranked {
    competing.has(contender.offer) and contender.offer.has_votes(contender.votes, rule, competing)
  }

  require every offer in competing {
    any contender in ranked { contender.offer == offer }
  }

  claim show_competing_offers(candidates, offers, rule)

  prove every listed in candidates {
    every contender in ranked {
      if listed.is_for(contender, rule) { listed.shows(contender.offer, rule, offers) }
    }
  } by {
    votes_ignore_the_rejected(contender.votes, contender.offer, competing, offers, rule)
  }
}

proof fn candidate_is_a_record(
  listed: Candidate,
  offer: Offer,
  record: Record,
  rule: Rule,
  offers: [Offer],
  records: [Record],
  as_of: Moment?,
) {
  require are_offers_of(offers, rule, records, as_of), listed.shows(offer, rule, offers)
  require record.has_part(rule), offer.is_from(record, rule, records, as_of)
  claim listed.stands_for(record, rule, records, as_of)

  same_eligibility(offer, record, rule, offers, records, as_of)

  same_votes(listed.votes, offer, record, rule, offers, records, as_of)
}

proof fn rejection_is_a_record(
  listed: Rejection,
  offer: Offer,
  record: Record,
  rule: Rule,
  offers: [Offer],
  records: [Record],
  as_of: Moment?,
) {
  require are_offers_of(offers, rule, records, as_of)
  require listed.shows(offer, rule, offers),
    record.has_part(rule),
    offer.is_from(record, rule, records, as_of)
  claim listed.stands_for(record, rule, records, as_of)

  same_eligibility(offer, record, rule, offers, records, as_of)
}

proof fn candidates_are_records(
  candidates: [Candidate],
  rule: Rule,
  offers: [Offer],
  records: [Record],
  as_of: Moment?,
) {
  require are_offers_of(offers, rule, records, as_of),
    show_competing_offers(candidates, offers, rule)
  claim list_competing_records(candidates, records, rule, as_of)

  prove every listed in candidates {
    every offer in offers {
      every record in records {
        if listed.shows(offer, rule, offers)
            and record.has_part(rule)
            and offer.is_from(record, rule, records, as_of) {
          listed.stands_for(record, rule, records, as_of)
        }
      }
    }
  } by {
    candidate_is_a_record(listed, offer, record, rule, offers, records, as_of)
  }
}

proof fn rejections_are_records(
  rejected: [Rejection],
  rule: Rule,
  offers: [Offer],
  records: [Record],
  as_of: Moment?,
) {
  require are_offers_of(offers, rule, records, as_of), show_rejected_offers(rejected, offers, rule)
  claim list_rejected_records(rejected, records, rule, as_of)

  prove every listed in rejected {
    every offer in offers {
      every record in records {
        if listed.shows(offer, rule, offers)
            and record.has_part(rule)
            and offer.is_from(record, rule, records, as_of) {
          listed.stands_for(record, rule, records, as_of)
        }
      }
    }
  } by {
    rejection_is_a_record(listed, offer, record, rule, offers, records, as_of)
  }
}

internal proof fn choice_is_among_records(
  choice: Choice,
  rule: Rule,
  offers: [Offer],
  records: [Record],
  as_of: Moment?,
) {
  require are_offers_of(offers, rule, records, as_of), choice.shows(offers, rule)
  claim choice.accounts_for(records, rule, as_of)

  candidates_are_records(choice.candidates(), rule, offers, records, as_of)
  rejections_are_records(choice.rejected, rule, offers, records, as_of)
}

internal spec fn Choice.stays_within(self, rule: Rule) -> Bool {
  @winner is not some(winner) or rule.covers_all(winner.values)
}

internal spec fn Choice.is_drawn_from(self, records: [Record], rule: Rule, as_of: Moment?) -> Bool {
  @stays_within(rule)
    and if @winner is some(winner) {
      any record in records {
        winner.origin.names(record)
          and record.may_compete(rule, records, as_of)
          and record.supplies(winner.values, rule)
          and record.has_votes(winner.votes, rule, records, as_of)
      }
    } else {
      every record in records { not record.may_compete(rule, records, as_of) }
    }
}

internal proof fn winner_is_a_record(
  choice: Choice,
  rule: Rule,
  records: [Record],
  as_of: Moment?,
) {
  require choice.accounts_for(records, rule, as_of)
  claim choice.is_drawn_from(records, rule, as_of)
}

internal proof fn stale_ones_give_way(
  choice: Choice,
  index: Size,
  rule: Rule,
  records: [Record],
  as_of: Moment?,
) {
  require choice.accounts_for(records, rule, as_of)
  require index < records.size, records[index].is_valid(rule, records, as_of)
  claim choice.winner is not none
  claim if not records[index].is_stale(rule, as_of) {
    has_fresh_record(records, rule, as_of)
      and every listed in choice.candidates() { listed.is_within_shelf_life(rule, as_of) }
  }
}

internal proof fn only_current_offers_decide(
  policy: Policy,
  rule: Rule,
  a: [Offer],
  b: [Offer],
  pins: [Pin],
) {
  require rule.repeats_no_field(), all_fit(a, rule, policy), all_fit(b, rule, policy)
  require a.strictly_sorted(comes_before), b.strictly_sorted(comes_before)
  require every offer in a { offer.standing != :current or b.has(offer) }
  require every offer in b { offer.standing != :current or a.has(offer) }
  require choose(policy, rule, a, pins) returns _, choose(policy, rule, b, pins) returns _
  claim choose(policy, rule, a, pins).only_rejections_differ(choose(policy, rule, b, pins))

  same_members_sorted(sift(rule, a).0, sift(rule, b).0, comes_before)
}
