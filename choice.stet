// Makes one rule's choice among the offers.

import ./offer { Offer }
import ./policy { Policy, Rule }
import ./record { Origin }

// One record's values for a rule's fields.
pub data Candidate { origin: Origin, values: Map<Text, Text> }

// The outcome of one rule. It has no winner if no record has a value for its fields.
pub data Choice { fields: List<Text>, winner: Candidate? }

internal fn choose(policy: Policy, rule: Rule, offers: [Offer]) -> Choice {
  best = offers.max_by(offer => policy.trust(offer.origin.source))
  Choice {
    fields: rule.fields.map(field => field.name),
    winner: best.map(offer => Candidate { origin: offer.origin, values: offer.named_values(rule) }),
  }
}
