// Lemmas that carry facts between offers and the records that they came from.

part of offer

internal proof fn offers_ignore_order(
  rule: Rule,
  a: [Record],
  b: [Record],
  from_a: [Offer],
  from_b: [Offer],
) {
  require every record in a { b.has(record) }
  require every record in b { a.has(record) }
  require are_offers_of(from_a, rule, a), are_offers_of(from_b, rule, b)
  claim identical(from_a, from_b)

  same_superseded(a, b)
  prove every offer in from_a { from_b.has(offer) } by {
    stays_offered(offer, rule, a, b, from_a, from_b)
  }

  // The same goes the other way around.
  prove every offer in from_b { from_a.has(offer) } by {
    stays_offered(offer, rule, b, a, from_b, from_a)
  }

  same_members_sorted(from_a, from_b, comes_before)
}

internal proof fn same_current_offers(
  rule: Rule,
  fewer: [Record],
  more: [Record],
  from_fewer: [Offer],
  from_more: [Offer],
) {
  require every record in fewer { more.has(record) }
  require every record in more { fewer.has(record) or record.is_superseded_in(fewer) }
  require are_offers_of(from_fewer, rule, fewer), are_offers_of(from_more, rule, more)
  claim every offer in from_fewer { from_more.has(offer) }
  claim every offer in from_more { offer.is_superseded or from_fewer.has(offer) }

  same_superseded(fewer, more)  // So a record makes the same offer in both.
  prove every offer in from_fewer { from_more.has(offer) } by {
    stays_offered(offer, rule, fewer, more, from_fewer, from_more)
  }

  // A current offer comes from a current record, and `fewer` has all of those.
  prove every offer in from_more {
    if not offer.is_superseded { from_fewer.has(offer) }
  } by {
    stays_offered(offer, rule, more, fewer, from_more, from_fewer)
  }
}

// An offer is still made if `b` has all of the records in `a` that could have made it.
proof fn stays_offered(
  offer: Offer,
  rule: Rule,
  a: [Record],
  b: [Record],
  from_a: [Offer],
  from_b: [Offer],
) {
  require are_offers_of(from_a, rule, a), are_offers_of(from_b, rule, b), from_a.has(offer)
  require every record in a {
    if record.is_superseded_in(a) == offer.is_superseded {
      b.has(record) and record.is_superseded_in(b) == offer.is_superseded
    }
  }

  claim from_b.has(offer)

  // Without these small steps, the proof is too long for a program with its own functions to redo.
  prove every record in a {
    if record.has_part(rule) and offer.is_from(record, rule, a) { from_b.has(offer) }
  } by {
    is_offered(offer, record, rule, b, from_b)
  }
}

proof fn is_offered(offer: Offer, record: Record, rule: Rule, records: [Record], offers: [Offer]) {
  require record.has_part(rule), offer.is_from(record, rule, records), records.has(record)
  require are_offers_of(offers, rule, records)
  claim offers.has(offer)

  // Equal records may keep their fields in different orders, so one can't just stand for the other.
  prove every twin in records {
    if record == twin { twin.has_part(rule) and offer.is_from(twin, rule, records) }
  } by {
    twins_offer_alike(offer, record, twin, rule, records)
  }

  // A record has only one offer.
  prove every twin in records {
    every other in offers {
      if offer.is_from(twin, rule, records) and other.is_from(twin, rule, records) {
        offer == other
      }
    }
  } by {
    one_offer_each(offer, other, twin, rule, records)  // This keeps an importer's search short.
  }
}

proof fn twins_offer_alike(
  offer: Offer,
  record: Record,
  twin: Record,
  rule: Rule,
  records: [Record],
) {
  require record == twin, record.has_part(rule), offer.is_from(record, rule, records)
  claim twin.has_part(rule) and offer.is_from(twin, rule, records)

  // This is all that the rule reads of their values.
  prove every field in rule.fields { record.values.get(field.name) == twin.values.get(field.name) }
}

proof fn one_offer_each(a: Offer, b: Offer, record: Record, rule: Rule, records: [Record]) {
  require a.is_from(record, rule, records), b.is_from(record, rule, records)
  claim a == b
}

internal proof fn same_validity(offer: Offer, record: Record, rule: Rule, records: [Record]) {
  require record.has_part(rule), offer.is_from(record, rule, records)
  claim offer.is_valid(rule) == record.may_compete(rule, records)
}

proof fn same_backer(
  source: Text,
  offer: Offer,
  record: Record,
  rule: Rule,
  offers: [Offer],
  records: [Record],
) {
  require are_offers_of(offers, rule, records), offer.is_from(record, rule, records)
  claim (any other in offers {
    other.origin.source == source and other.is_valid(rule) and other.agrees_with(offer, rule)
  })
    == any other in records {
      other.source == source
        and other.may_compete(rule, records)
        and other.agrees_with(record, rule)
    }

  prove every other in offers {
    every its_record in records {
      if its_record.has_part(rule) and other.is_from(its_record, rule, records) {
        other.origin.source == its_record.source
          and other.is_valid(rule) == its_record.may_compete(rule, records)
          and other.agrees_with(offer, rule) == its_record.agrees_with(record, rule)
      }
    }
  } by {
    same_validity(other, its_record, rule, records)
  }
}

proof fn same_backers(
  sources: Set<Text>,
  offer: Offer,
  record: Record,
  rule: Rule,
  offers: [Offer],
  records: [Record],
) {
  require are_offers_of(offers, rule, records),
    offer.is_from(record, rule, records),
    all_back(sources, offer, rule, offers)
  claim record.is_backed_by(sources, rule, records)

  prove every source: Text {
    sources.has(source) == any other in records {
      other.source == source
        and other.may_compete(rule, records)
        and other.agrees_with(record, rule)
    }
  } by {
    same_backer(source, offer, record, rule, offers, records)
  }
}

// An offer has as many votes among the offers as its record has among the records.
internal proof fn same_votes(
  votes: Int,
  offer: Offer,
  record: Record,
  rule: Rule,
  offers: [Offer],
  records: [Record],
) {
  require are_offers_of(offers, rule, records),
    offer.is_from(record, rule, records),
    offer.has_votes(votes, rule, offers)
  claim record.has_votes(votes, rule, records)

  prove every sources: Set<Text> {
    if all_back(sources, offer, rule, offers) { record.is_backed_by(sources, rule, records) }
  } by {
    same_backers(sources, offer, record, rule, offers, records)
  }
}
