// What the user decides: how far each source is trusted, and how each field is chosen.

pub data Field {
  name: Text,
  // A record that has other values of this field's group, but not this one, is rejected.
  is_required: Bool = false,
  // Tests a value exactly as it was given. It's never asked about a blank one.
  is_valid: fn(Str) -> Bool = any_value,
  // Two values agree if they have the same key. The key itself never appears in a result.
  key: fn(Str) -> Text = as_written,
}

fn any_value(_value: Str) -> Bool { true }

fn as_written(value: Str) -> Text { value }

// A way to say which of two candidates is better.
pub type Strategy =
  | most_trusted
  | newest  // A record with no date loses to any that has one, here and under `oldest`.
  | oldest
  | most_votes     // The most sources agree with it.
  | most_complete  // It has values for the most fields of its group.
  | longest        // It has the most characters, not counting whitespace around a value.

// Chooses one field, or a group of fields that all have to come from the same record.
pub data Rule {
  fields: List<Field>,
  strategy: Strategy,
  // Each is tried in turn on the candidates that are still level.
  tie_breakers: List<Strategy> = [:most_trusted, :newest, :most_votes],
  // For this rule alone, these sources are trusted above all others, and the first of them most.
  preferred_sources: List<Text> = [],
}

pub fn Rule.field(name: Str, strategy: Strategy) -> Rule {
  Rule { fields: [Field { name }], strategy }
}

pub fn Rule.group(names: [Text], strategy: Strategy) -> Rule {
  Rule { fields: names.map(name => Field { name }), strategy }
}

// Returns the strategies in the order in which they're tried.
internal fn Rule.steps(self) -> List<Strategy> { [@strategy] + @tie_breakers }

pub type PolicyError =
  | source_ranked_twice(Text)
  | preferred_source_not_ranked(Text)
  | field_listed_twice(Text)
  | rule_without_fields

PolicyError is Shown {
  fn text(self) -> Text {
    match self {
      :source_ranked_twice(source) => "the source {source} is ranked twice"
      :preferred_source_not_ranked(source) => "the preferred source {source} isn't ranked"
      :field_listed_twice(field) => "the field {field} is listed twice"
      :rule_without_fields => "a rule has no fields"
    }
  }
}

// A checked set of rules, which can be used for any number of merges.
pub type Policy {
  pub readonly rules: List<Rule>,
  tiers: Map<Text, Size>,  // Tier 0 is the most trusted.
  known_fields: Set<Text>,
}
  claim share_no_field(@rules)

// `sources` lists tiers from the most trusted to the least, and the sources in one tier are trusted
// equally. `ignored_fields` are those that records may have, but that the result leaves out.
pub fn Policy.new(
  sources: [List<Text>],
  take rules: List<Rule>,
  ignored_fields: [Text] = [],
) -> Policy fails PolicyError {
  var tiers = Map<Text, Size>()
  for tier, names in sources {
    for source in names {
      if tiers.has(source) { fail :source_ranked_twice(source) }
      tiers[source] = tier
    }
  }

  var known_fields = Set<Text>()
  for done, rule in rules {
    invariant every i in 0..done {
      every field in rules[i].fields { known_fields.has(field.name) }
    }

    if rule.fields.is_empty() { fail :rule_without_fields }
    for at, field in rule.fields {
      invariant every i in 0..done {
        every field in rules[i].fields { known_fields.has(field.name) }
      }

      invariant every j in 0..at { known_fields.has(rule.fields[j].name) }
      invariant every j in 0..at {
        every k in 0..j { rule.fields[j].name != rule.fields[k].name }
      }

      invariant every j in 0..at {
        every i in 0..done { not rules[i].covers(rule.fields[j].name) }
      }

      if not known_fields.add(field.name) { fail :field_listed_twice(field.name) }
    }

    for source in rule.preferred_sources {
      if not tiers.has(source) { fail :preferred_source_not_ranked(source) }
    }
  }

  for name in ignored_fields {
    if not known_fields.add(name) { fail :field_listed_twice(name) }
  }

  Policy { rules, tiers, known_fields }
}

internal fn Policy.ranks(self, source: Str) -> Bool { @tiers.has(source) }

internal fn Policy.knows(self, field: Str) -> Bool { @known_fields.has(field) }

// Returns a number that's higher for a source that the rule trusts more.
internal fn Policy.trust(self, rule: Rule, source: Str) -> Int {
  require @ranks(source)

  if rule.preferred_sources.find(source) is some(at) { return rule.preferred_sources.size - at }
  -@tiers[source]
}

// The claims are written in terms of these definitions.

pub spec fn Rule.covers(self, name: Str) -> Bool {
  any field in @fields { field.name == name }
}

pub spec fn Rule.repeats_no_field(self) -> Bool {
  every j in 0..@fields.size {
    every k in 0..j { @fields[j].name != @fields[k].name }
  }
}

internal spec fn share_no_field(rules: [Rule]) -> Bool {
  every at, rule in rules {
    rule.repeats_no_field() and every earlier in 0..at {
      every field in rule.fields { not rules[earlier].covers(field.name) }
    }
  }
}
