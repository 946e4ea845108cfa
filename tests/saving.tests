// Saves results as JSON in a type of the caller's own, and reads them back.
import json { Json }
import survivor { Choice, Fault, Merged, NotInPolicy, Origin, PolicyError, Reason, Record, Rule }
import ./helpers { merge_as_of, merge_by, midnight, pinning, record }
import ./samples {
  ada, forms_and_rivals, longest_name, merge_forms, merge_in_2025, merge_lookalikes, name_dating,
}

data Audit is Json { origin: Origin, choice: Choice, merged: Merged }

test "an origin is saved by its parts, and to the microsecond" {
  origin = Origin { source: "a/b", id: "1", updated: midnight("2026-01-01") + 1us }
  merged = merge_by(Rule.field("name", :most_trusted), [record("crm/1", [("name", "Ada")])])
  audit = Audit { origin, choice: merged.choices[0], merged }
  saved = json.encode(audit)
  expect saved.contains(`{"source":"a/b","id":"1","updated":"2026-01-01T00:00:00.000001Z"}`)
  expect json.decode<Audit>(saved) == audit
}

fn expect_to_read_back(merged: Merged, origin: Origin) {
  for choice in merged.choices {
    audit = Audit { origin: choice.winner?.origin else origin, choice, merged }
    loaded = json.decode<Audit>(json.encode(audit))
    expect loaded == audit and loaded.merged.values.keys() == merged.values.keys()
    expect loaded.merged.explain() == merged.explain()
    for field in choice.fields {
      expect loaded.merged.origin_of(field) == merged.origin_of(field)
      expect loaded.merged.choice_for(field) == merged.choice_for(field)
    }
  }
}

fn stale_with_an_unmet_pin() -> Merged {
  rule = Rule { ..Rule.field("phone", :most_trusted), shelf_life: 24h }
  records = [
    record("crm/1", [("phone", "111")]),
    record("web/1", [("phone", "222")]),
    Record { ..name_dating("phone", "2026-06-01"), values: Map.of_pairs([("phone", "333")]) },
  ]

  merge_as_of(midnight("2025-01-01"), [rule], records, pinning([("phone", "web/9")]))
}

test "real results read back equal, and give the same report" {
  by_votes = [Rule.field("phone", :most_votes)]
  results = [
    merge_forms(""),
    merge_forms(" "),
    merge_forms("1"),
    merge_as_of(none, by_votes, forms_and_rivals()),
    merge_as_of(none, by_votes, forms_and_rivals(), pinning([("phone", "web/")])),
    longest_name("Anna", "A\u{ad}n\u{ad}n"),
    longest_name("Ren\u{e9}e", "R.     O"),
    longest_name("A B", "A\u{200b}\t B"),
    longest_name("AB", "A   B"),
    merge_in_2025([ada("2020-01-01", [("phone", "2026-06-01")])]),
    merge_in_2025([ada("2020-01-01", [("phone", "2026-06-01"), ("notes", "2026-06-01")])]),
    merge_in_2025([ada("2026-01-01", [("phone", "2026-06-01")])]),
    merge_in_2025([name_dating("phone", "2026-03-01"), name_dating("notes", "2026-06-01")]),
    merge_lookalikes(),
    stale_with_an_unmet_pin(),
  ]

  origin = Origin { source: "a/b", id: "1", updated: midnight("2026-01-01") + 1us }
  for merged in results { expect_to_read_back(merged, origin) }
}

test "so does any result" (merged: Merged, origin: Origin) { expect_to_read_back(merged, origin) }

data Refusals is Json { of_merge: NotInPolicy, of_policy: PolicyError }

test "any refusal reads back equal too" (refusals: Refusals) {
  expect json.decode<Refusals>(json.encode(refusals)) == refusals
}

// Callers keep these for years, so a field or a case that's renamed has to keep its name in JSON.
test "what was saved before still reads as the same result" {
  saved = [
    `{"values":{"phone":"111"},"choices":[{"fields":["phone"],`,
    `"winner":{"origin":{"source":"crm","id":"1"},"values":{"phone":"111"},"votes":1},`,
    `"reason":{"strategy":"most_trusted"},"supporters":[],`,
    `"runners_up":[{"candidate":{"origin":{"source":"web","id":"1"},"values":{"phone":"222"},`,
    `"votes":1},"reason":{"strategy":"most_trusted"}}],`,
    `"rejected":[{"origin":{"source":"crm","id":"1","updated":"2020-01-01T00:00:00.000Z"},`,
    `"values":{"phone":"333"},"date":"2026-06-01T00:00:00.000Z","fault":"in_the_future",`,
    `"future_field":{"field":"phone","date":"2026-06-01T00:00:00.000Z"}}],`,
    `"is_stale":true,"unmet_pins":[{"field":"phone","record":{"source":"web","id":"9"}}]}]}`,
  ].join("")

  expect json.decode<Merged>(saved) == stale_with_an_unmet_pin()
  expect json.encode(stale_with_an_unmet_pin()) == saved
}

fn expect_saved_as<T: Json + Equal + Owned>(value: T, saved: Str) {
  expect json.encode(value) == saved and json.decode<T>(saved) == value
}

test "faults, reasons and refusals keep their saved forms" {
  expect_saved_as<List<Fault>>(
    [:invalid("zip"), :missing("zip"), :superseded, :stale],
    `[{"invalid":"zip"},{"missing":"zip"},"superseded","stale"]`,
  )
  expect_saved_as<List<Reason>>(
    [:no_candidates, :uncontested, :pin, :tie_breaker(:newest), :tie],
    `["no_candidates","uncontested","pin",{"tie_breaker":"newest"},"tie"]`,
  )
  expect_saved_as<List<PolicyError>>(
    [:source_ranked_twice("crm"), :rule_without_fields],
    `[{"source_ranked_twice":"crm"},"rule_without_fields"]`,
  )
  expect_saved_as(NotInPolicy { sources: ["fax"], fields: [] }, `{"sources":["fax"],"fields":[]}`)
}
