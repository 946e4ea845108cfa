// Counts how many sources agree with each offer.

part proofs/votes

import ./offer { Offer, all_back, value_at }
import ./policy { Rule }

// What a source votes for. Two offers agree if all of their keys are equal. A field with no value
// has no key, so it only agrees with another that has no value.
internal data Ballot { source: Text, keys: List<Text?> }

internal fn ballot_for(rule: Rule, offer: Offer) -> Ballot {
  proved require offer.values.size == rule.fields.size
  claim result.is_for(offer, rule)

  var keys = List<Text?>()
  for at, field in rule.fields {
    invariant keys.size == at and every i in 0..at {
      if offer.values[i].is_empty() {
        keys[i] is none
      } else {
        keys[i] == rule.fields[i].key(offer.values[i])
      }
    }

    key: Text? = if value_at(offer.values, at) is some(value) { field.key(value) } else { none }

    // This keeps an importer's search short.
    prove key == if offer.values[at].is_empty() { none } else { field.key(offer.values[at]) }
    keys.push(key)
  }

  Ballot { source: offer.origin.source, keys }
}

// Returns, for each ballot, the number of different sources that cast one with the same keys.
internal fn count_votes(ballots: [Ballot]) -> List<Size> {
  claim result.size == ballots.size
  claim every at, ballot in ballots {
    any sources: Set<Text> {
      sources.size == result[at] and all_cast(sources, ballot.keys, ballots)
    }
  }

  var voters = Map<List<Text?>, Set<Text>>()
  for at, ballot in ballots {
    invariant every i in 0..at { voters.has(ballots[i].keys) }
    invariant every keys, sources in voters { all_cast(sources, keys, ballots[..at]) }

    _ = voters.get_or_insert(ballot.keys, Set()).add(ballot.source)
  }

  // Every ballot's keys are in the map, so no count comes from the `else`.
  prove every ballot in ballots { all_cast(voters[ballot.keys], ballot.keys, ballots) }
  ballots.map(ballot => voters.get(ballot.keys)?.size else 0)
}

// The claims are written in terms of these definitions.

internal spec fn Ballot.is_for(self, offer: Offer, rule: Rule) -> Bool {
  @source == offer.origin.source
    and @keys.size == offer.values.size
    and offer.values.size == rule.fields.size
    and every at, value in offer.values {
      if value.is_empty() { @keys[at] is none } else { @keys[at] == rule.fields[at].key(value) }
    }
}

// Whether these are exactly the sources that cast a ballot with these keys.
internal spec fn all_cast(sources: Set<Text>, keys: [Text?], ballots: [Ballot]) -> Bool {
  every source: Text {
    sources.has(source) == any ballot in ballots { ballot.source == source and ballot.keys == keys }
  }
}
