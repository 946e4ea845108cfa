// Lemmas that carry facts between offers and the records that they came from.

part of offer

proof fn offers_can_be_sorted(offers: [Offer]) {
  claim is_strict_weak_order(offers, comes_before)

  // With so many parts, a program can only redo this proof if it's about three offers at a time.
  prove every a in offers {
    every b in offers {
      every c in offers { are_ordered(a, b, c) }
    }
  }
}

spec fn are_ordered(a: Offer, b: Offer, c: Offer) -> Bool {
  not (comes_before(a, b) and comes_before(b, a))
    and (not comes_before(a, c) or comes_before(a, b) or comes_before(b, c))
}

internal proof fn offers_ignore_order(
  rule: Rule,
  a: [Record],
  b: [Record],
  from_a: [Offer],
  from_b: [Offer],
  as_of: Moment?,
) {
  require have_same_records(a, b)
  require are_offers_of(from_a, rule, a, as_of), are_offers_of(from_b, rule, b, as_of)
  claim identical(from_a, from_b)

  superseded_alike(a, b, as_of)
  prove every offer in from_a { from_b.has(offer) } by {
    stays_offered(offer, rule, a, b, from_a, from_b, as_of)
  }

  // The same goes the other way around.
  prove every offer in from_b { from_a.has(offer) } by {
    stays_offered(offer, rule, b, a, from_b, from_a, as_of)
  }

  same_members_sorted(from_a, from_b, comes_before)
}

internal proof fn same_current_offers(
  rule: Rule,
  fewer: [Record],
  more: [Record],
  from_fewer: [Offer],
  from_more: [Offer],
  as_of: Moment?,
) {
  require adds_nothing_current(fewer, more, as_of)
  require are_offers_of(from_fewer, rule, fewer, as_of), are_offers_of(from_more, rule, more, as_of)
  claim every offer in from_fewer { from_more.has(offer) }
  claim every offer in from_more { offer.standing != :current or from_fewer.has(offer) }

  superseded_alike(fewer, more, as_of)  // So a record makes the same offer in both.
  prove every offer in from_fewer { from_more.has(offer) } by {
    stays_offered(offer, rule, fewer, more, from_fewer, from_more, as_of)
  }

  // A current offer comes from a current record, and `fewer` has all of those.
  prove every offer in from_more {
    if offer.standing == :current { from_fewer.has(offer) }
  } by {
    stays_offered(offer, rule, more, fewer, from_more, from_fewer, as_of)
  }
}

// An offer is still made if `b` has all of the records in `a` that could have made it.
proof fn stays_offered(
  offer: Offer,
  rule: Rule,
  a: [Record],
  b: [Record],
  from_a: [Offer],
  from_b: [Offer],
  as_of: Moment?,
) {
  require are_offers_of(from_a, rule, a, as_of),
    are_offers_of(from_b, rule, b, as_of),
    from_a.has(offer)
  require every record in a {
    if offer.standing.is_of(record, a, as_of) {
      b.has(record) and offer.standing.is_of(record, b, as_of)
    }
  }

  claim from_b.has(offer)

  // Without these small steps, the proof is too long for a program with its own functions to redo.
  prove every record in a {
    if record.has_part(rule) and offer.is_from(record, rule, a, as_of) { from_b.has(offer) }
  } by {
    is_offered(offer, record, rule, b, from_b, as_of)
  }
}

proof fn is_offered(
  offer: Offer,
  record: Record,
  rule: Rule,
  records: [Record],
  offers: [Offer],
  as_of: Moment?,
) {
  require record.has_part(rule), offer.is_from(record, rule, records, as_of), records.has(record)
  require are_offers_of(offers, rule, records, as_of)
  claim offers.has(offer)

  // Equal records may keep their fields in different orders, so one can't just stand for the other.
  prove every twin in records {
    if record == twin {
      twin.has_part(rule) and offer.is_from(twin, rule, records, as_of)
    }
  } by {
    twins_offer_alike(offer, record, twin, rule, records, as_of)
  }

  // A record has only one offer.
  prove every twin in records {
    every other in offers {
      if offer.is_from(twin, rule, records, as_of) and other.is_from(twin, rule, records, as_of) {
        offer == other
      }
    }
  } by {
    // This keeps an importer's search short.
    one_offer_each(offer, other, twin, rule, records, as_of)
  }
}

proof fn twins_offer_alike(
  offer: Offer,
  record: Record,
  twin: Record,
  rule: Rule,
  records: [Record],
  as_of: Moment?,
) {
  require record == twin, record.has_part(rule), offer.is_from(record, rule, records, as_of)
  claim twin.has_part(rule) and offer.is_from(twin, rule, records, as_of)

  // This is all that the rule reads of their values.
  prove every field in rule.fields { record.values.get(field.name) == twin.values.get(field.name) }
}

proof fn one_offer_each(
  a: Offer,
  b: Offer,
  record: Record,
  rule: Rule,
  records: [Record],
  as_of: Moment?,
) {
  require a.is_from(record, rule, records, as_of), b.is_from(record, rule, records, as_of)
  claim a == b
}

proof fn same_validity(
  offer: Offer,
  record: Record,
  rule: Rule,
  records: [Record],
  as_of: Moment?,
) {
  require record.has_part(rule), offer.is_from(record, rule, records, as_of)
  claim offer.is_valid(rule) == record.is_valid(rule, records, as_of)
}

internal proof fn same_freshness(rule: Rule, offers: [Offer], records: [Record], as_of: Moment?) {
  require are_offers_of(offers, rule, records, as_of)
  claim has_fresh_offer(offers, rule) == has_fresh_record(records, rule, as_of)

  prove every offer in offers {
    every record in records {
      if record.has_part(rule) and offer.is_from(record, rule, records, as_of) {
        offer.is_valid(rule) == record.is_valid(rule, records, as_of)
      }
    }
  } by {
    // Their marks already match, so validity is all that's left to compare.
    same_validity(offer, record, rule, records, as_of)
  }
}

internal proof fn same_eligibility(
  offer: Offer,
  record: Record,
  rule: Rule,
  offers: [Offer],
  records: [Record],
  as_of: Moment?,
) {
  require are_offers_of(offers, rule, records, as_of)
  require record.has_part(rule), offer.is_from(record, rule, records, as_of)
  claim offer.may_compete(rule, offers) == record.may_compete(rule, records, as_of)
  claim offer.is_valid(rule) == record.is_valid(rule, records, as_of)

  same_validity(offer, record, rule, records, as_of)
  same_freshness(rule, offers, records, as_of)  // So a stale one gives way in both, or in neither.
}

proof fn same_agreement(a: Offer, of_a: Record, b: Offer, of_b: Record, rule: Rule) {
  require a.has_values_of(of_a, rule), b.has_values_of(of_b, rule)
  claim a.agrees_with(b, rule) == of_a.agrees_with(of_b, rule)
}

proof fn same_backer(
  source: Text,
  offer: Offer,
  record: Record,
  rule: Rule,
  offers: [Offer],
  records: [Record],
  as_of: Moment?,
) {
  require are_offers_of(offers, rule, records, as_of), offer.is_from(record, rule, records, as_of)
  claim (any other in offers {
    other.origin.source == source
      and other.may_compete(rule, offers)
      and other.agrees_with(offer, rule)
  })
    == any other in records {
      other.source == source
        and other.may_compete(rule, records, as_of)
        and other.agrees_with(record, rule)
    }

  prove every other in offers {
    every its_record in records {
      if its_record.has_part(rule) and other.is_from(its_record, rule, records, as_of) {
        other.origin.source == its_record.source
          and other.may_compete(rule, offers) == its_record.may_compete(rule, records, as_of)
          and other.agrees_with(offer, rule) == its_record.agrees_with(record, rule)
      }
    }
  } by {
    same_eligibility(other, its_record, rule, offers, records, as_of)

    // This keeps an importer's search short.
    same_agreement(other, its_record, offer, record, rule)
  }
}

proof fn same_backers(
  sources: Set<Text>,
  offer: Offer,
  record: Record,
  rule: Rule,
  offers: [Offer],
  records: [Record],
  as_of: Moment?,
) {
  require are_offers_of(offers, rule, records, as_of),
    offer.is_from(record, rule, records, as_of),
    all_back(sources, offer, rule, offers)
  claim record.is_backed_by(sources, rule, records, as_of)

  prove every source: Text {
    sources.has(source) == any other in records {
      other.source == source
        and other.may_compete(rule, records, as_of)
        and other.agrees_with(record, rule)
    }
  } by {
    same_backer(source, offer, record, rule, offers, records, as_of)
  }
}

// An offer has as many votes among the offers as its record has among the records.
internal proof fn same_votes(
  votes: Int,
  offer: Offer,
  record: Record,
  rule: Rule,
  offers: [Offer],
  records: [Record],
  as_of: Moment?,
) {
  require are_offers_of(offers, rule, records, as_of),
    offer.is_from(record, rule, records, as_of),
    offer.has_votes(votes, rule, offers)
  claim record.has_votes(votes, rule, records, as_of)

  prove every sources: Set<Text> {
    if all_back(sources, offer, rule, offers) { record.is_backed_by(sources, rule, records, as_of) }
  } by {
    same_backers(sources, offer, record, rule, offers, records, as_of)
  }
}
