// Values that go stale, and only compete if there's nothing fresh.
import survivor { Field, Merged, Record, Rule, Strategy }
import ./helpers {
  confirming, is_email, merge_as_of, origin_name, phone, record, rejections, today, updated_on,
}

const year = 24h * 365

fn merge_today(rule: Rule, records: [Record]) -> Merged { merge_as_of(today(), [rule], records) }

fn lasting_a_year(field: Str, strategy: Strategy) -> Rule {
  Rule { ..Rule.field(field, strategy), shelf_life: year }
}

test "a trusted record's old city loses to a fresh one, and its name still wins" {
  crm = updated_on("crm/1", "2026-12-01", [("name", "Ada"), ("city", "Leeds")])
  rules = [Rule.field("name", :most_trusted), lasting_a_year("city", :most_trusted)]
  merged = merge_as_of(today(), rules, [
    confirming(crm, [("city", "2015-06-01")]),
    updated_on("billing/1", "2026-03-01", [("name", "A."), ("city", "York")]),
    updated_on("web/1", "2026-06-01", [("city", "York")]),
  ])

  expect not merged.choices.any(choice => choice.is_stale)
  expect merged.explain().lines() == [
    "name: decided by most_trusted",
    `  chosen     "Ada" from crm/1 at 2026-12-01T00:00:00.000Z, 1 vote`,
    `  runner-up  "A." from billing/1 at 2026-03-01T00:00:00.000Z, 1 vote (decided by most_trusted)`,
    "city: uncontested",
    `  chosen     "York" from billing/1 at 2026-03-01T00:00:00.000Z, 2 votes`,
    `  agrees     "York" from web/1 at 2026-06-01T00:00:00.000Z`,
    `  rejected   "Leeds" from crm/1 at 2026-12-01T00:00:00.000Z, confirmed 2015-06-01T00:00:00.000Z (stale)`,
  ]
}

fn old_majority() -> List<Record> {
  [
    phone("crm/1", "111", on: "2020-01-01"),
    record("billing/1", [("phone", "111")]),
    phone("web/1", "222", on: "2026-01-01"),
  ]
}

test "a value that's exactly as old as its shelf life is fresh, and an undated one isn't" {
  merged = merge_today(lasting_a_year("phone", :most_votes), old_majority())
  choice = merged.choices[0]
  expect merged.values.get("phone") == "222" and choice.winner?.votes == 1
  expect choice.reason == :uncontested and not choice.is_stale
  expect rejections(merged) == [("billing/1", :stale), ("crm/1", :stale)]
}

test "if every candidate is stale, they all compete and the choice is marked" {
  rules = [lasting_a_year("phone", :most_votes)]
  merged = merge_as_of(today() + each(1s, 1us), rules, old_majority())
  choice = merged.choices[0]
  expect merged.values.get("phone") == "111" and origin_name(merged, "phone") == "crm/1"
  expect choice.winner?.votes == 2 and choice.rejected.is_empty() and choice.is_stale
  expect merged.explain().lines()[0] == "phone: decided by most_votes (stale)"
}

test "an invalid value is neither fresh nor stale" {
  email = Field { name: "email", is_valid: is_email }
  rule = Rule { fields: [email], strategy: :most_trusted, shelf_life: year }
  records = [
    updated_on("crm/1", "2020-01-01", [("email", "a@x")]),
    updated_on("billing/1", "2020-01-01", [("email", "n/a")]),
    updated_on("web/1", "2026-06-01", [("email", "none")]),
  ]

  merged = merge_today(rule, records)
  expect merged.values.get("email") == "a@x"
  expect merged.choices[0].reason == :uncontested and merged.choices[0].is_stale
  expect rejections(merged) == [("billing/1", :invalid("email")), ("web/1", :invalid("email"))]

  choice = merge_today(rule, records[1..]).choices[0]
  expect choice.reason == :no_candidates and not choice.is_stale
}

test "nor is a version that's superseded or in the future" {
  merged = merge_today(lasting_a_year("phone", :newest), [
    confirming(phone("crm/1", "111", on: "2019-01-01"), [("phone", "2026-12-01")]),
    phone("crm/1", "222", on: "2020-01-01"),
    phone("crm/1", "999", on: "9999-01-01"),
  ])

  expect merged.values.get("phone") == "222" and merged.choices[0].is_stale
  expect rejections(merged) == [("crm/1", :superseded), ("crm/1", :in_the_future)]
}

fn three_phones() -> List<Record> {
  [
    phone("crm/1", "111", on: "2025-06-01"),
    record("billing/1", [("phone", "333")]),
    phone("web/1", "222", on: "2026-06-01"),
  ]
}

test "a source's own shelf life replaces the general one, whether it's longer or shorter" {
  source_shelf_lives: Map<Text, Duration> = Map.of_pairs([("crm", 24h * 730), ("web", 24h * 90)])
  rule = Rule { ..lasting_a_year("phone", :newest), source_shelf_lives }
  merged = merge_today(rule, three_phones())
  expect merged.values.get("phone") == "111" and merged.choices[0].reason == :uncontested
  expect rejections(merged) == [("billing/1", :stale), ("web/1", :stale)]
}

test "without a general shelf life, the other sources never go stale" {
  source_shelf_lives: Map<Text, Duration> = Map.of_pairs([("web", 24h * 90)])
  merged = merge_today(Rule { ..Rule.field("phone", :newest), source_shelf_lives }, three_phones())
  choice = merged.choices[0]
  expect merged.values.get("phone") == "111" and choice.reason == :strategy(:newest)
  expect choice.runners_up is [only] and only.candidate.values.get("phone") == "333"
  expect rejections(merged) == [("web/1", :stale)]
}

test "a stale value has no say under any strategy, even if it's preferred and agrees" {
  rule = Rule { ..lasting_a_year("phone", each(Strategy.all)), preferred_sources: ["crm"] }
  merged = merge_today(rule, [
    phone("crm/1", "111", on: "2020-01-01"),
    phone("web/1", "111", on: "2026-06-01"),
  ])
  expect origin_name(merged, "phone") == "web/1" and merged.choices[0].winner?.votes == 1
  expect rejections(merged) == [("crm/1", :stale)]
}

test "with a shelf life of zero, only a value of that very moment is fresh" {
  rule = Rule { ..Rule.field("phone", :most_trusted), shelf_life: 0s }
  merged = merge_today(rule, [
    phone("crm/1", "111", on: "2026-12-31"),
    phone("web/1", "222", on: "2027-01-01"),
  ])
  expect merged.values.get("phone") == "222" and not merged.choices[0].is_stale
}
