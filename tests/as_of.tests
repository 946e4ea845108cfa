// Merges as of a time, which leave out the records that are in the future.
import survivor { Fault, Field, Merged, NotInPolicy, Policy, Record, Rule, merge }
import ./helpers { confirming, merge_as_of, midnight, phone, record, today, updated_on }

fn newest_phone(as_of: Moment?, records: [Record]) -> Merged {
  merge_as_of(as_of, [Rule.field("phone", :newest)], records)
}

fn faults(merged: Merged) -> List<(Text, Fault)> {
  merged.choices[0].rejected.map(rejection => (copy rejection.values["phone"], rejection.fault))
}

fn three_versions() -> List<Record> {
  [
    phone("crm/1", "111", on: "2020-01-01"),
    phone("crm/1", "222", on: "2026-03-01"),
    phone("crm/1", "999", on: "9999-01-01"),
  ]
}

test "a misdated version doesn't supersede the real ones" {
  merged = newest_phone(midnight(each("2027-01-01", "2026-03-01")), three_versions())
  expect merged.explain().lines() == [
    "phone: uncontested",
    `  chosen     "222" from crm/1 at 2026-03-01T00:00:00.000Z, 1 vote`,
    `  rejected   "111" from crm/1 at 2020-01-01T00:00:00.000Z (superseded)`,
    `  rejected   "999" from crm/1 at 9999-01-01T00:00:00.000Z (in the future)`,
  ]
}

test "an earlier time gives the result as it stood then" {
  as_of = each(midnight("2025-01-01"), midnight("2026-03-01") - 1us)
  merged = newest_phone(as_of, three_versions())
  expect merged.values.get("phone") == "111"
  expect faults(merged) == [("222", :in_the_future), ("999", :in_the_future)]
}

test "without an as-of time, every date is believed" {
  expect newest_phone(none, three_versions()).values.get("phone") == "999"
}

test "one field's date puts the whole record in the future" {
  first = updated_on("crm/1", "2020-01-01", [("name", "Ada"), ("phone", "111")])
  second = updated_on("crm/1", "2026-03-01", [("name", "Ada O"), ("phone", "222")])
  merged = merge_as_of(today(), ["name", "phone"].map(field => Rule.field(field, :newest)), [
    confirming(first, [("phone", "2026-06-01")]),
    confirming(second, [("phone", "2030-01-01")]),
  ])

  expect merged.values == Map.of_pairs([("name", "Ada"), ("phone", "111")])
  for choice in merged.choices {
    expect choice.rejected is [only]
      and only.origin == second.origin()
      and only.fault == :in_the_future
  }
}

test "so does the date of an ignored field that has no value, and a twin without it still wins" {
  policy = Policy.new([["crm"]], [Rule.field("phone", :newest)], ["notes"], as_of: today())
  twin = phone("crm/1", "111", on: "2026-03-01")
  misdated = confirming(twin, [("notes", "2030-01-01")])
  merged = merge(policy, [misdated, twin])
  expect merged.values.get("phone") == "111" and faults(merged) == [("111", :in_the_future)]
  expect merged == merge(policy, [twin, misdated])
}

fn is_number(value: Str) -> Bool { value.to_u64() is not none }

test "being in the future comes before being superseded or invalid" {
  rule = Rule { fields: [Field { name: "phone", is_valid: is_number }], strategy: :newest }
  merged = merge_as_of(
    today(),
    [rule],
    [
      confirming(phone("crm/1", "n/a", on: "2020-01-01"), [("phone", "2030-01-01")]),
      phone("crm/1", "222", on: "2026-03-01"),
    ],
  )

  expect faults(merged) == [("n/a", :in_the_future)]
}

test "a record in the future still has to be in the policy" {
  records = [updated_on("fax/1", "9999-01-01", [("zip", "1")])]
  expect newest_phone(today(), records) fails NotInPolicy { sources: ["fax"], fields: ["zip"] }
}
