// Fields that have their own dates, which say when each value was last confirmed.
import survivor { NotInPolicy, Policy, Record, Rule, merge }
import ./helpers { confirming, merge_by, midnight, origin_name, record, updated_on }

test "a group is as old as its oldest value, and the date of a gap doesn't count" {
  crm = updated_on("crm/1", "2026-12-01", [("street", "4 Mill Lane"), ("city", "Leeds")])
  records: List<Record> = [
    confirming(crm, [("street", "2015-06-01"), ("flat", "2001-01-01")]),
    updated_on("billing/1", "2010-01-01", [("street", "31 Park Road"), ("city", "Hull")]),
    updated_on("web/1", "2020-01-01", [("street", "8 Abbey Walk"), ("city", "York")]),
  ]

  newest = merge_by(Rule.group(["street", "flat", "city"], :newest), records)
  expect origin_name(newest, "street") == "web/1"
  expect newest.choices[0].runners_up is [first, second]
    and "{first.candidate.origin}" == "crm/1"
    and first.candidate.date == midnight("2015-06-01")
    and first.candidate.origin.updated == midnight("2026-12-01")
    and "{second.candidate.origin}" == "billing/1"

  oldest = merge_by(Rule.group(["street", "flat", "city"], :oldest), records)
  expect origin_name(oldest, "street") == "billing/1"
}

test "a group has no date if one of its values has none" {
  address = record("crm/1", [("street", "4 Mill Lane"), ("city", "Leeds")])
  merged = merge_by(Rule.group(["street", "city"], :newest), [
    confirming(address, [(each("street", "city"), "2026-12-01")]),
  ])

  expect merged.choices[0].winner is some(winner) and winner.date is none
}

test "only a record's own date makes it a later version" {
  first = updated_on("crm/1", "2020-01-01", [("name", "Ada"), ("phone", "111")])
  second = updated_on("crm/1", "2026-03-01", [("name", "Ada O"), ("phone", "222")])
  policy = Policy.new([["crm"]], ["name", "phone"].map(field => Rule.field(field, :newest)))
  merged = merge(policy, [
    confirming(first, [("phone", "2026-06-01")]),
    confirming(second, [("phone", "2015-06-01")]),
  ])

  expect merged.values == Map.of_pairs([("name", "Ada O"), ("phone", "222")])
  for choice in merged.choices {
    expect choice.rejected is [only] and only.origin == first.origin() and only.fault == :superseded
  }
}

test "candidates that differ only in their date are listed separately, with one vote" {
  phone = record("crm/1", [("phone", "111")])
  merged = merge_by(Rule.field("phone", :newest), [
    phone,
    confirming(phone, [("phone", "2026-06-01")]),
    confirming(phone, [("phone", "2015-06-01")]),
  ])

  expect merged.explain().lines() == [
    "phone: uncontested",
    `  chosen     "111" from crm/1, confirmed 2026-06-01T00:00:00.000Z, 1 vote`,
    `  agrees     "111" from crm/1, confirmed 2015-06-01T00:00:00.000Z`,
    `  agrees     "111" from crm/1`,
  ]
}

test "a field's date changes nothing if it's the record's own" {
  phone = updated_on("crm/1", "2026-06-01", [("phone", "111")])
  rule = Rule.field("phone", :newest)
  both = merge_by(rule, [confirming(phone, [("phone", "2026-06-01")]), phone])
  expect both == merge_by(rule, [phone]) and not both.explain().contains("confirmed")
}

test "a date for a field that the policy doesn't mention is refused" {
  records = [confirming(record("crm/1", []), [("fone", "2026-06-01")])]
  expect merge_by(Rule.field("phone", :newest), records) fails NotInPolicy {
    sources: [],
    fields: ["fone"],
  }
}
