// Laws about more than one merge. This file is only here for its proofs.
import ./offer { offers_for, offers_ignore_order }
import ./survivor { Policy, Record, merge }

// The result only depends on which records are given, and not on their order or on how often each
// one is repeated.
pub proof fn order_never_matters(policy: Policy, a: [Record], b: [Record]) {
  require every record in a { b.has(record) }
  require every record in b { a.has(record) }
  claim if merge(policy, a) returns merged {
    if merge(policy, b) returns other { merged == other }
  }

  prove every rule in policy.rules { offers_for(rule, a) == offers_for(rule, b) } by {
    offers_ignore_order(rule, a, b, offers_for(rule, a), offers_for(rule, b))
  }
}
