// Shows that a choice among offers is a choice among their records.

part of choice

internal proof fn winner_is_a_record(
  choice: Choice,
  rule: Rule,
  offers: [Offer],
  records: [Record],
) {
  require are_offers_of(offers, rule, records), choice.is_among(offers, rule)
  claim choice.is_drawn_from(records, rule)

  prove every offer in offers {
    every record in records {
      if record.has_part(rule) and offer.is_from(record, rule) {
        offer.is_valid(rule) == record.may_compete(rule)
      }
    }
  } by {
    same_validity(offer, record, rule)
  }

  if choice.winner is some(winner) {
    prove every offer in offers {
      every record in records {
        if offer.is_from(record, rule)
            and offer.is_named_in(winner.values, rule)
            and offer.has_votes(winner.votes, rule, offers) {
          offer.origin.names(record)
            and record.supplies(winner.values, rule)
            and record.has_votes(winner.votes, rule, records)
        }
      }
    } by {
      same_values(winner.values, offer, record, rule)
      same_votes(winner.votes, offer, record, rule, offers, records)
    }
  }
}
