// Shows that one rule's choice can't overwrite another's or fill its gaps, and that a refusal
// doesn't depend on the order of the records.

part of survivor

proof fn rules_stay_apart(rules: [Rule], choices: [Choice], values: Map<Text, Text>) {
  require share_no_field(rules), choices.size == rules.size, are_gathered(values, choices)
  require every at, rule in rules { choices[at].stays_within(rule) }
  claim every field, _ in values {
    any rule in rules { rule.covers(field) }
  }

  claim every at, rule in rules {
    every field in rule.fields {
      if choices[at].winner is some(winner) {
        values.get(field.name) == winner.values.get(field.name)
      } else {
        not values.has(field.name)
      }
    }
  }
}

proof fn same_strangers(policy: Policy, a: [Record], b: [Record]) {
  require every record in a { b.has(record) }
  require every record in b { a.has(record) }
  claim mentions_all(policy, a) == mentions_all(policy, b)
  claim every source: Text {
    is_strange_source(source, policy, a) == is_strange_source(source, policy, b)
  }

  claim every field: Text {
    is_strange_field(field, policy, a) == is_strange_field(field, policy, b)
  }
}

proof fn same_refusal(
  of_a: NotInPolicy,
  of_b: NotInPolicy,
  policy: Policy,
  a: [Record],
  b: [Record],
) {
  require every record in a { b.has(record) }
  require every record in b { a.has(record) }
  require of_a.lists_strangers(policy, a), of_b.lists_strangers(policy, b)
  claim of_a == of_b

  same_strangers(policy, a, b)
  same_members_sorted(of_a.sources, of_b.sources, is_before)
  same_members_sorted(of_a.fields, of_b.fields, is_before)
}
