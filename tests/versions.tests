// Several versions of one record, which share a source and an id.
import survivor { Field, NotInPolicy, Policy, Record, Rule, merge }
import ./helpers { is_email, merge_by, phone, record, updated_on }

const old_day = "2020-01-01"
const new_day = "2026-03-01"

test "a correction isn't outvoted by the value that it corrected" {
  merged = merge_by(Rule.field("phone", :most_votes), [
    phone("crm/1", "111", on: old_day),
    phone("crm/1", "222", on: new_day),
    phone("billing/1", "111", on: old_day),
    phone("billing/1", "222", on: new_day),
    record("web/1", [("phone", "111")]),
  ])

  expect merged.explain().lines() == [
    "phone: decided by most_votes",
    `  chosen     "222" from crm/1 at 2026-03-01T00:00:00.000Z, 2 votes`,
    `  agrees     "222" from billing/1 at 2026-03-01T00:00:00.000Z`,
    `  runner-up  "111" from web/1, 1 vote (decided by most_votes)`,
    `  rejected   "111" from billing/1 at 2020-01-01T00:00:00.000Z (superseded)`,
    `  rejected   "111" from crm/1 at 2020-01-01T00:00:00.000Z (superseded)`,
  ]
}

test "an erased value doesn't come back from an older version" {
  rules = ["name", "phone"].map(field => Rule.field(field, :most_trusted))
  policy = Policy.new([["crm"], ["billing"], ["web"]], rules)
  records: List<Record> = [
    updated_on("crm/1", old_day, [("name", "Ada"), ("phone", "111")]),
    updated_on("crm/1", new_day, [("name", "Ada")]),
  ]

  merged = merge(policy, records)
  expect merged.values == Map.of_pairs([("name", "Ada")])
  expect merged.explain().lines() == [
    "name: uncontested",
    `  chosen     "Ada" from crm/1 at 2026-03-01T00:00:00.000Z, 1 vote`,
    `  rejected   "Ada" from crm/1 at 2020-01-01T00:00:00.000Z (superseded)`,
    "phone: no valid candidates",
    `  rejected   "111" from crm/1 at 2020-01-01T00:00:00.000Z (superseded)`,
  ]

  with_web = merge(policy, records + [phone("web/1", "333", on: old_day)])
  expect with_web.values.get("phone") == "333" and with_web.choices[1].reason == :uncontested
}

test "a version that has only an ignored field still supersedes" {
  later = updated_on("crm/1", new_day, [("notes", "Call back")])
  policy = Policy.new([["crm"]], [Rule.field("phone", :most_trusted)], ignored_fields: ["notes"])
  merged = merge(policy, [phone("crm/1", "111", on: old_day), later])
  expect merged.values.is_empty()
  expect merged.choices[0].rejected is [only]
    and only.values.get("phone") == "111"
    and only.fault == :superseded

  no_rules = merge(Policy.new([["crm"]], [], ignored_fields: ["notes"]), [later])
  expect no_rules.values.is_empty() and no_rules.choices.is_empty() and no_rules.explain() == ""
}

test "an invalid version supersedes too, and being superseded is the first fault" {
  rule = Rule { fields: [Field { name: "email", is_valid: is_email }], strategy: :most_trusted }
  merged = merge_by(rule, [
    updated_on("crm/1", new_day, [("email", "none")]),
    updated_on("crm/1", old_day, [("email", "a@x")]),
    record("crm/1", [("email", "n/a")]),
  ])

  expect merged.values.is_empty()
  expect merged.explain().lines() == [
    "email: no valid candidates",
    `  rejected   "n/a" from crm/1 (superseded)`,
    `  rejected   "a@x" from crm/1 at 2020-01-01T00:00:00.000Z (superseded)`,
    `  rejected   "none" from crm/1 at 2026-03-01T00:00:00.000Z (email is invalid)`,
  ]
}

test "the oldest is the oldest of the current versions" {
  merged = merge_by(Rule.field("phone", :oldest), [
    phone("crm/1", "111", on: old_day),
    phone("crm/1", "222", on: new_day),
    phone("crm/2", "333", on: "2023-01-01"),
    phone("billing/1", "444", on: "2024-01-01"),
  ])

  expect merged.explain().lines() == [
    "phone: decided by oldest",
    `  chosen     "333" from crm/2 at 2023-01-01T00:00:00.000Z, 1 vote`,
    `  runner-up  "444" from billing/1 at 2024-01-01T00:00:00.000Z, 1 vote (decided by oldest)`,
    `  runner-up  "222" from crm/1 at 2026-03-01T00:00:00.000Z, 1 vote (decided by oldest)`,
    `  rejected   "111" from crm/1 at 2020-01-01T00:00:00.000Z (superseded)`,
  ]
}

test "versions that share the latest date are all current" {
  records = [phone("crm/1", "222", on: new_day), phone("crm/1", "111", on: new_day)]
  choice = merge_by(Rule.field("phone", :newest), records).choices[0]
  expect choice.winner?.values.get("phone") == "111" and choice.reason == :tie
  expect choice.runners_up is [other] and other.candidate.values.get("phone") == "222"
  expect choice.rejected.is_empty()
}

test "a superseded record's fields still have to be in the policy" {
  records = [updated_on("crm/1", old_day, [("fax", "111")]), phone("crm/1", "222", on: new_day)]
  expect merge_by(Rule.field("phone", :newest), records) fails NotInPolicy {
    sources: [],
    fields: ["fax"],
  }
}
