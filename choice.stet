// Makes one rule's choice among the offers.

import ./offer { Fault, Offer }
import ./policy { Policy, Rule }
import ./ranking { Contender, rank }
import ./record { Origin }

// One record's values for a rule's fields. `votes` counts the sources that agree, with its own.
pub data Candidate { origin: Origin, values: Map<Text, Text>, votes: Size }

// One record's values for a rule's fields, which weren't allowed to compete.
pub data Rejection { origin: Origin, values: Map<Text, Text>, fault: Fault }

// The outcome of one rule. It has no winner if no record has valid values for its fields.
pub data Choice { fields: List<Text>, winner: Candidate?, rejected: List<Rejection> }

internal fn choose(policy: Policy, rule: Rule, take offers: List<Offer>) -> Choice {
  var valid = List<Offer>(), rejected = List<Rejection>()
  for offer in take offers {
    if offer.fault(rule) is some(fault) {
      rejected.push(Rejection { origin: offer.origin, values: offer.named_values(rule), fault })
    } else {
      valid.push(offer)
    }
  }

  Choice {
    fields: rule.fields.map(field => field.name),
    winner: rank(policy, rule, valid).first().map(best => candidate(rule, best)),
    rejected,
  }
}

fn candidate(rule: Rule, contender: Contender) -> Candidate {
  offer = contender.offer
  Candidate { origin: offer.origin, values: offer.named_values(rule), votes: contender.votes }
}
