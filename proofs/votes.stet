// Shows that counting ballots counts the offers that agree.

part of votes

internal proof fn ballots_stand_for_offers(
  sources: Set<Text>,
  at: Int,
  rule: Rule,
  offers: [Offer],
  ballots: [Ballot],
) {
  require 0 <= at < offers.size, ballots.size == offers.size
  require every i, offer in offers {
    offer.may_compete(rule, offers) and ballots[i].is_for(offer, rule)
  }

  require all_cast(sources, ballots[at].keys, ballots)
  claim all_back(sources, offers[at], rule, offers)
}
