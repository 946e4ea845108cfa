// Shows that one rule's choice can't overwrite another's, or fill its gaps.

part of survivor

proof fn rules_stay_apart(rules: [Rule], choices: [Choice], values: Map<Text, Text>) {
  require share_no_field(rules), choices.size == rules.size, are_gathered(values, choices)
  require every at, rule in rules { choices[at].stays_within(rule) }
  claim every field, _ in values {
    any rule in rules { rule.covers(field) }
  }

  claim every at, rule in rules {
    every field in rule.fields {
      if choices[at].winner is some(winner) {
        values.get(field.name) == winner.values.get(field.name)
      } else {
        not values.has(field.name)
      }
    }
  }
}
