// Counts how many sources agree with each offer.

import ./offer { Offer }
import ./policy { Rule }

// What a source votes for. Two offers agree if all of their keys are equal. A field with no value
// has no key, so it only agrees with another that has no value.
internal data Ballot { source: Text, keys: List<Text?> }

internal fn ballot_for(rule: Rule, offer: Offer) -> Ballot {
  var keys = List<Text?>()
  for at, value in offer.values {
    keys.push(if value.is_empty() { none } else { rule.fields[at].key(value) })
  }

  Ballot { source: offer.origin.source, keys }
}

// Returns, for each ballot, the number of different sources that cast one with the same keys.
internal fn count_votes(ballots: [Ballot]) -> List<Size> {
  var voters = Map<List<Text?>, Set<Text>>()
  for ballot in ballots {
    _ = voters.get_or_insert(ballot.keys, Set()).add(ballot.source)
  }

  ballots.map(ballot => voters[ballot.keys].size)
}
