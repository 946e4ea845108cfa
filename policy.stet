// What the user decides: how far each source is trusted, and how each field is chosen.

import json { Json }
import ./quoting { show_name }

pub data Field {
  name: Text,
  // A record that has other values of this field's group, but not this one, is rejected.
  is_required: Bool = false,
  // Tests a value exactly as it was given. It's never asked about a blank one.
  is_valid: fn(Str) -> Bool = any_value,
  // Two values agree if they have the same key. The key itself never appears in a result.
  key: fn(Str) -> Text = as_written,
}

fn any_value(_value: Str) -> Bool { true }

fn as_written(value: Str) -> Text { value }

// A way to say which of two candidates is better.
pub type Strategy =
  | most_trusted
  | newest  // A candidate with no date loses to any that has one, here and under `oldest`.
  | oldest
  | most_votes     // The most sources agree with it.
  | most_complete  // It has values for the most fields of its group.
  | longest        // It has the most characters, not counting filler, as README.md describes.

// Chooses one field, or a group of fields that all have to come from the same record.
pub data Rule {
  fields: List<Field>,
  strategy: Strategy,
  // Each is tried in turn on the candidates that are still level.
  tie_breakers: List<Strategy> = [:most_trusted, :newest, :most_votes],
  // For this rule alone, these sources are trusted above all others, and the first of them most.
  preferred_sources: List<Text> = [],
  // A candidate that's older than this at the policy's as-of time, or has no date, is stale. It
  // only competes if the rule has no fresh one.
  shelf_life: Duration? = none,
  // A source's own shelf life replaces the general one.
  source_shelf_lives: Map<Text, Duration> = Map(),
}

pub fn Rule.field(name: Str, strategy: Strategy) -> Rule {
  claim result.strategy == strategy and result.fields is [only] and only.name == name
  claim result.has_default_options()

  Rule { fields: [Field { name }], strategy }
}

pub fn Rule.group(names: [Text], strategy: Strategy) -> Rule {
  claim result.strategy == strategy and result.fields.map(field => field.name) == names
  claim result.has_default_options()

  Rule { fields: names.map(name => Field { name }), strategy }
}

// Returns the strategies in the order in which they're tried.
internal fn Rule.steps(self) -> List<Strategy> { [@strategy] + @tie_breakers }

internal fn Rule.is_stale(self, source: Str, date: Moment?, as_of: Moment?) -> Bool {
  now = as_of else return false  // Such a policy has no shelf lives.
  shelf_life = (@source_shelf_lives.get(source) else @shelf_life) else return false
  date is not some(time) or now - time > shelf_life
}

pub type PolicyError =
  | source_ranked_twice(Text)
  | preferred_source_not_ranked(Text)
  | field_listed_twice(Text)
  | rule_without_fields
  // Each of these names the rule by its first field.
  | shelf_life_without_as_of(Text)
  | negative_shelf_life(Text)
  | shelf_life_source_not_ranked(Text)

PolicyError is Json

PolicyError is Shown {
  fn text(self) -> Text {
    match self {
      :source_ranked_twice(source) => "the source {show_name(source)} is ranked twice"
      :preferred_source_not_ranked(source) =>
        "the preferred source {show_name(source)} isn't ranked"
      :field_listed_twice(field) => "the field {show_name(field)} is listed twice"
      :rule_without_fields => "a rule has no fields"
      :shelf_life_without_as_of(field) =>
        "the rule for {show_name(field)} has a shelf life, but the policy has no as-of time"
      :negative_shelf_life(field) => "the rule for {show_name(field)} has a negative shelf life"
      :shelf_life_source_not_ranked(field) =>
        "the rule for {show_name(field)} has a shelf life for a source that isn't ranked"
    }
  }
}

// A checked set of rules, which can be used for any number of merges.
pub type Policy {
  pub readonly rules: List<Rule>,
  pub readonly as_of: Moment?,
  tiers: Map<Text, Size>,  // Tier 0 is the most trusted.
  known_fields: Set<Text>,
}
  claim share_no_field(@rules)

// `sources` lists tiers from the most trusted to the least, and the sources in one tier are trusted
// equally. `ignored_fields` are those that records may have, but that the result leaves out.
// A record that has a date after `as_of` is rejected. Without that time, every date is believed.
pub fn Policy.new(
  sources: [List<Text>],
  take rules: List<Rule>,
  ignored_fields: [Text] = [],
  as_of: Moment? = none,
) -> Policy fails PolicyError {
  // It keeps the rules, ranks, ignored fields and time that it's given, and adds none.
  claim if succeeds { identical(result.rules, rules) and result.has_ranks(sources) }
  claim if succeeds { result.as_of == as_of }
  claim if succeeds {
    every source: Text { result.ranks(source) == is_ranked(source, sources) }
  }

  claim if succeeds {
    every name: Text {
      result.knows(name) == (is_chosen(name, rules) or ignored_fields.has(name))
    }
  }

  // It refuses a policy just when something's wrong with it.
  claim succeeds
    == (ranks_none_twice(sources)
      and are_sound(rules, sources)
      and are_spare(ignored_fields, rules)
      and every rule in rules { rule.has_sound_shelf_lives(sources, as_of) })
  claim if fails error { error.is_true_of(sources, rules, ignored_fields, as_of) }

  tiers = tiers_of(sources)
  var known_fields = Set<Text>()
  for done, rule in rules {
    invariant every name: Text { known_fields.has(name) == is_chosen(name, rules[..done]) }
    invariant are_sound(rules[..done], sources)
    invariant every i in 0..done { rules[i].has_sound_shelf_lives(sources, as_of) }

    first = rule.fields.first() else fail :rule_without_fields
    add_fields(edit known_fields, rule)
    for source in rule.preferred_sources {
      if not tiers.has(source) { fail :preferred_source_not_ranked(source) }
    }

    check_shelf_lives(rule, first.name, tiers, as_of)
  }

  for at, name in ignored_fields {
    invariant every known: Text {
      known_fields.has(known) == (is_chosen(known, rules) or ignored_fields[..at].has(known))
    }

    invariant are_spare(ignored_fields[..at], rules)

    if not known_fields.add(name) { fail :field_listed_twice(name) }
  }

  Policy { rules, as_of, tiers, known_fields }
}

fn tiers_of(sources: [List<Text>]) -> Map<Text, Size> fails PolicyError {
  claim succeeds == ranks_none_twice(sources)
  claim if succeeds { are_tiers_of(result, sources) }
  claim if fails error {
    error is :source_ranked_twice(name) and is_ranked_twice(name, sources)
  }

  var tiers = Map<Text, Size>()
  for tier, names in sources {
    for at, source in names {
      invariant every name: Text {
        tiers.has(name) == (is_ranked(name, sources[..tier]) or names[..at].has(name))
      }

      invariant every i in 0..tier {
        every name in sources[i] { tiers.get(name) == i }
      }

      invariant every j in 0..at {
        tiers.get(names[j]) == tier and not is_ranked(names[j], sources[..tier])
      }

      invariant names[..at].all_distinct(name => name)

      if tiers.has(source) { fail :source_ranked_twice(source) }
      tiers[source] = tier
    }
  }

  tiers
}

fn add_fields(edit known: Set<Text>, rule: Rule) fails PolicyError {
  claim succeeds
    == (rule.repeats_no_field() and every field in rule.fields { not (old known).has(field.name) })
  claim if succeeds {
    every name: Text {
      known.has(name) == ((old known).has(name) or rule.covers(name))
    }
  }

  claim if fails error {
    error is :field_listed_twice(name)
      and (rule.repeats(name) or (rule.covers(name) and (old known).has(name)))
  }

  for at, field in rule.fields {
    invariant every name: Text {
      known.has(name) == ((old known).has(name) or any j in 0..at { rule.fields[j].name == name })
    }

    if not known.add(field.name) { fail :field_listed_twice(field.name) }
  }
}

fn check_shelf_lives(rule: Rule, name: Str, tiers: Map<Text, Size>, as_of: Moment?)
    fails PolicyError {
  own = rule.source_shelf_lives
  if as_of is none and (rule.shelf_life is not none or not own.is_empty()) {
    fail :shelf_life_without_as_of(name)
  }

  if (rule.shelf_life is some(general) and general < 0s) or own.any((_, life) => life < 0s) {
    fail :negative_shelf_life(name)
  }

  if own.any((source, _) => not tiers.has(source)) { fail :shelf_life_source_not_ranked(name) }
}

internal fn Policy.ranks(self, source: Str) -> Bool { @tiers.has(source) }

internal fn Policy.knows(self, field: Str) -> Bool { @known_fields.has(field) }

// Returns a number that's higher for a source that the rule trusts more. Preferred sources count
// down to 1, and the tiers go on down from 0.
internal fn Policy.trust(self, rule: Rule, source: Str) -> Int {
  proved require @ranks(source)

  if rule.preferred_sources.find(source) is some(at) { return rule.preferred_sources.size - at }

  // The source has a tier, but an index would be a guard that needs a claim (see survivor.stet).
  if @tiers.get(source) is some(tier) { -tier } else { Int.min_value() }
}

// The claims are written in terms of these definitions.

pub spec fn Rule.covers(self, name: Str) -> Bool {
  any field in @fields { field.name == name }
}

spec fn Rule.has_default_options(self) -> Bool {
  @tie_breakers == [:most_trusted, :newest, :most_votes]
    and @preferred_sources.is_empty()
    and not @has_shelf_life()
    and every field in @fields {
      not field.is_required
        and every value: Text { field.is_valid(value) and field.key(value) == value }
    }
}

spec fn Rule.has_shelf_life(self) -> Bool {
  @shelf_life is not none or not @source_shelf_lives.is_empty()
}

pub spec fn Rule.shelf_life_of(self, source: Str) -> Duration? {
  if @source_shelf_lives.has(source) { @source_shelf_lives[source] } else { @shelf_life }
}

pub spec fn Rule.covers_all(self, values: Map<Text, Text>) -> Bool {
  every name, _ in values { @covers(name) }
}

pub spec fn Rule.repeats_no_field(self) -> Bool {
  every j in 0..@fields.size {
    every k in 0..j { @fields[j].name != @fields[k].name }
  }
}

internal spec fn share_no_field(rules: [Rule]) -> Bool {
  every at, rule in rules {
    rule.repeats_no_field() and every earlier in 0..at {
      every field in rule.fields { not rules[earlier].covers(field.name) }
    }
  }
}

// Whether a rule trusts source `a` more than `b`. Its own preferences come before the tiers.
pub spec fn Policy.trusts_more(self, rule: Rule, a: Text, b: Text) -> Bool {
  if rule.preferred_sources.has(a) or rule.preferred_sources.has(b) {
    any at, source in rule.preferred_sources {
      source == a and every i in 0..=at { rule.preferred_sources[i] != b }
    }
  } else {
    @tiers.get(a) is some(tier) and @tiers.get(b) is some(rival) and tier < rival
  }
}

// Whether the policy ranks just these sources, each in the tier that it's listed in.
pub spec fn Policy.has_ranks(self, sources: [List<Text>]) -> Bool { are_tiers_of(@tiers, sources) }

spec fn are_tiers_of(tiers: Map<Text, Size>, sources: [List<Text>]) -> Bool {
  (every source: Text { tiers.has(source) == is_ranked(source, sources) })
    and every tier, names in sources {
      every source in names { tiers.get(source) == tier }
    }
}

spec fn is_ranked(source: Str, sources: [List<Text>]) -> Bool {
  any names in sources { names.has(source) }
}

spec fn is_chosen(field: Str, rules: [Rule]) -> Bool {
  any rule in rules { rule.covers(field) }
}

spec fn ranks_none_twice(sources: [List<Text>]) -> Bool {
  every tier, names in sources {
    names.all_distinct(name => name) and every earlier in 0..tier {
      every source in names { not sources[earlier].has(source) }
    }
  }
}

// Whether each rule has fields, which are its own, and only prefers sources that are ranked.
spec fn are_sound(rules: [Rule], sources: [List<Text>]) -> Bool {
  share_no_field(rules) and every rule in rules {
    rule.fields.size > 0 and every source in rule.preferred_sources { is_ranked(source, sources) }
  }
}

spec fn Rule.has_sound_shelf_lives(self, sources: [List<Text>], as_of: Moment?) -> Bool {
  (as_of is not none or not @has_shelf_life())
    and not @has_negative_shelf_life()
    and not @has_unranked_shelf_life(sources)
}

spec fn Rule.has_negative_shelf_life(self) -> Bool {
  (@shelf_life is some(general) and general < 0s)
    or any _, life in @source_shelf_lives { life < 0s }
}

spec fn Rule.has_unranked_shelf_life(self, sources: [List<Text>]) -> Bool {
  any source, _ in @source_shelf_lives { not is_ranked(source, sources) }
}

spec fn Rule.starts_with(self, field: Text) -> Bool {
  @fields is [first, ..] and first.name == field
}

// Whether each ignored field is listed once, and has no rule.
spec fn are_spare(ignored_fields: [Text], rules: [Rule]) -> Bool {
  ignored_fields.all_distinct(name => name)
    and every name in ignored_fields { not is_chosen(name, rules) }
}

// Whether the policy really has this fault, in the source or the field that's named.
spec fn PolicyError.is_true_of(
  self,
  sources: [List<Text>],
  rules: [Rule],
  ignored_fields: [Text],
  as_of: Moment?,
) -> Bool {
  match self {
    :source_ranked_twice(source) => is_ranked_twice(source, sources)
    :preferred_source_not_ranked(source) => not is_ranked(source, sources)
      and any rule in rules { rule.preferred_sources.has(source) }
    :field_listed_twice(field) => is_chosen_twice(field, rules)
      or has_twice(ignored_fields, field)
      or (ignored_fields.has(field) and is_chosen(field, rules))
    :rule_without_fields => any rule in rules { rule.fields.is_empty() }
    :shelf_life_without_as_of(field) => as_of is none
      and any rule in rules { rule.starts_with(field) and rule.has_shelf_life() }
    :negative_shelf_life(field) => any rule in rules {
      rule.starts_with(field) and rule.has_negative_shelf_life()
    }
    :shelf_life_source_not_ranked(field) => any rule in rules {
      rule.starts_with(field) and rule.has_unranked_shelf_life(sources)
    }
  }
}

spec fn is_ranked_twice(source: Text, sources: [List<Text>]) -> Bool {
  any tier, names in sources {
    has_twice(names, source) or (names.has(source) and is_ranked(source, sources[..tier]))
  }
}

spec fn is_chosen_twice(field: Text, rules: [Rule]) -> Bool {
  any at, rule in rules {
    rule.repeats(field) or (rule.covers(field) and is_chosen(field, rules[..at]))
  }
}

spec fn Rule.repeats(self, name: Text) -> Bool {
  any at, field in @fields {
    field.name == name and any earlier in 0..at { @fields[earlier].name == name }
  }
}

spec fn has_twice(names: [Text], name: Text) -> Bool {
  any at, listed in names { listed == name and names[..at].has(name) }
}
