#!/bin/sh
# Adds the package to a new program that brings its own `is_valid` and `key`, and saves a result as
# JSON. It then releases that program.
# A guard that only a claim can prove passes the package's own checks, and yet fails there.
# So does a law whose proof is too long to find again without proofs/found/.
set -eu
package=$PWD
program=$(mktemp -d)
trap 'rm -rf "$program"' EXIT
cd "$program"

stet new . tool empty
stet add "$package" data/survivor > added.txt 2>&1 || { cat added.txt; exit 1; }
if grep panic added.txt; then exit 1; fi

cat > src/main.stet <<'END'
import data/survivor { Choice, Field, Merged, Origin, Pin, Pins, Policy, Record, Rule, merge }
import json { Json }
import unicode

data Audit is Json { origin: Origin?, choices: List<Choice>, merged: Merged }

fn is_capitalized(value: Str) -> Bool { value[0] is 'A'..='Z' }

fn named(source: Str, name: Str) -> Record {
  Record { source, id: "1", values: Map.of_pairs([("name", copy name)]) }
}

fn main() {
  name = Field { name: "name", is_valid: is_capitalized, key: unicode.name_key }
  rule = Rule { fields: [name], strategy: :most_votes }
  policy = Policy.new([["crm"], ["billing"], ["shop", "web"]], [rule])
  records = [named("crm", "Ann"), named("billing", "ann"), named("shop", "BEA"), named("web", "Bea")]
  merged = merge(policy, records)
  audit = Audit { origin: merged.origin_of("name"), choices: merged.choices, merged }
  loaded = json.try_decode<Audit>(json.encode(audit)) else return
  if loaded == audit { Console.print(loaded.merged.values.get("name") else "no name") }
}
END

stet release
test "$(out/main)" = BEA

# A program that mustn't panic is refused for any guard that's left in the package.
sed -e 's/value\[0\]/(value.get(0) else 0)/' -e '/^import unicode/a\
must not panic' src/main.stet > safe.txt
mv safe.txt src/main.stet
stet release

# The laws come last, since their proofs could stand in for a guard's.
cat >> src/main.stet <<'END'

pub proof fn order(policy: Policy, a: [Record], b: [Record]) {
  require every record in a { b.has(record) }
  require every record in b { a.has(record) }
  claim if merge(policy, a) returns one { if merge(policy, b) returns other { identical(one, other) } }
  claim if merge(policy, a) fails one { if merge(policy, b) fails other { one == other } }

  survivor.order_never_matters(policy, a, b)
  survivor.order_never_changes_a_refusal(policy, a, b)
}

pub proof fn versions(policy: Policy, a: [Record], b: [Record]) {
  require every record in a { b.has(record) }
  require every record in b { a.has(record) or record.is_superseded_in(a, policy.as_of) }
  claim if merge(policy, a) returns one {
    if merge(policy, b) returns other {
      one.values == other.values
        and one.choices.size == other.choices.size
        and every at, choice in one.choices { choice.only_rejections_differ(other.choices[at]) }
    }
  }

  survivor.superseded_records_never_matter(policy, a, b)
}

pub proof fn future(policy: Policy, a: [Record], b: [Record]) {
  require every record in a { b.has(record) }
  require every record in b { a.has(record) or record.is_in_the_future(policy.as_of) }
  claim if merge(policy, a) returns one {
    if merge(policy, b) returns other {
      one.values == other.values
        and one.choices.size == other.choices.size
        and every at, choice in one.choices { choice.only_rejections_differ(other.choices[at]) }
    }
  }

  survivor.future_records_never_matter(policy, a, b)
}

pub proof fn no_id(policy: Policy, records: [Record], at: Size) {
  require at < policy.rules.size
  claim if merge(policy, records) returns merged {
    every rejection in merged.choices[at].rejected {
      if rejection.origin.id == "" { rejection.fault != :superseded }
    }
  }

  survivor.blank_ids_are_never_superseded(policy, records, at)
}

pub proof fn future_field(policy: Policy, records: [Record], at: Size) {
  require at < policy.rules.size
  claim if merge(policy, records) returns merged {
    every rejection in merged.choices[at].rejected {
      if rejection.fault == :in_the_future { rejection.shows_a_date_after(policy.as_of) }
    }
  }

  survivor.future_rejections_show_why(policy, records, at)
}

pub proof fn stale(policy: Policy, records: [Record], at: Size, index: Size) {
  require at < policy.rules.size, index < records.size
  require records[index].is_valid(policy.rules[at], records, policy.as_of)
  claim if merge(policy, records) returns merged { merged.choices[at].winner is not none }

  survivor.stale_values_are_a_last_resort(policy, records, at, index)
}

pub proof fn origins(policy: Policy, records: [Record], field: Text) {
  claim if merge(policy, records) returns merged {
    if merged.values.has(field) { merged.origin_of(field) is not none }
  }

  survivor.origins_are_true(policy, records, field)
}

pub proof fn best(sources: [List<Text>], policy: Policy, records: [Record], at: Size, index: Size) {
  require policy.has_ranks(sources), at < policy.rules.size, index < records.size
  require records[index].may_compete(policy.rules[at], records, policy.as_of)
  claim if merge(policy, records) returns merged {
    merged.choices[at].winner is some(winner)
      and not winner.wrongs(records[index], policy.rules[at], sources, records, policy.as_of)
  }

  survivor.nothing_better_is_passed_over(sources, policy, records, at, index)
}

pub proof fn unmet(policy: Policy, records: [Record], pins: Pins, at: Size, pin: Pin) {
  require at < policy.rules.size
  claim if merge(policy, records, pins) returns merged {
    not (merged.has_followed(pin) and merged.choices[at].unmet_pins.has(pin))
  }

  survivor.pins_are_followed_or_unmet(policy, records, pins, at, pin)
}

pub proof fn followed(policy: Policy, records: [Record], pins: Pins, at: Size, index: Size) {
  require at < policy.rules.size, index < records.size
  require records[index].may_compete(policy.rules[at], records, policy.as_of)
  require every field, pinned in pins {
    pinned.source == records[index].source
      and pinned.id == records[index].id
      and records[index].gives(field)
  }

  claim if merge(policy, records, pins) returns merged { merged.choices[at].unmet_pins.is_empty() }

  survivor.pins_are_followed_if_they_can_be(policy, records, pins, at, index)
}

pub proof fn same_pins(policy: Policy, records: [Record], a: Pins, b: Pins, at: Size) {
  require at < policy.rules.size, a == b
  claim if merge(policy, records, a) returns one {
    if merge(policy, records, b) returns other { identical(one, other) }
  }

  survivor.only_pins_on_chosen_fields_matter(policy, records, a, b)
  survivor.pins_change_no_other_choice(policy, records, a, b, at)
  survivor.unmet_pins_never_decide(policy, records, a, b, at)
}

pub proof fn fewer_pins(policy: Policy, records: [Record], fewer: Pins, more: Pins, at: Size) {
  require at < policy.rules.size
  require every field, pinned in fewer { more.get(field) == pinned }
  claim if merge(policy, records, more) returns one {
    if merge(policy, records, fewer) returns other {
      if every field, record in more {
        fewer.has(field) or one.choices[at].unmet_pins.has(Pin { field, record })
      } {
        one.choices[at].winner == other.choices[at].winner
      }
    }
  }

  survivor.unmet_pins_never_decide(policy, records, fewer, more, at)
}

// A program's own claims can use any pub spec method, so its name has to keep working.
pub proof fn listed_values(candidate: survivor.Candidate, rule: Rule) {
  claim candidate.in_order(rule)
    == rule.fields.map(field => candidate.values.get(field.name) else "")
}
END

stet prove
