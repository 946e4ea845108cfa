// The limits that README.md gives, which the owner has chosen to keep.
import survivor { Field, Record, Rule }
import ./helpers {
  confirming, merge_as_of, merge_by, origin_name, phone, pinning, today, updated_on,
}

test "a version can't erase or correct a value of the same date, even under a pin" {
  first = updated_on("crm/1", "2026-03-01", [("phone", "111")])
  second = updated_on("crm/1", "2026-03-01", [("phone", each("", "222"))])
  pins = pinning([("phone", "crm/1")])
  merged = merge_as_of(none, [Rule.field("phone", :newest)], [first, second], pins)
  expect merged.values.get("phone") == "111" and merged.choices[0].rejected.is_empty()
}

// Returns the record that wins the city, when a stale whole address meets a fresh part of one.
fn city_origin(confirmed_fields: [Text], needs_street: Bool) -> Text? {
  fields: List<Field> = [
    Field { name: "street", is_required: needs_street },
    Field { name: "city" },
  ]
  rule = Rule { fields, strategy: :most_complete, shelf_life: 24h * 365 }
  whole = updated_on("crm/1", "2020-01-01", [("street", "4 Mill Lane"), ("city", "Leeds")])
  records: List<Record> = [
    confirming(whole, confirmed_fields.map(field => (copy field, "2026-12-01"))),
    updated_on("web/1", "2026-12-01", [("city", "Leeds")]),
  ]

  origin_name(merge_as_of(today(), [rule], records), "city")
}

test "a stale group is only fresh once each of its values has a new date" {
  expect city_origin(["city"], needs_street: false) == "web/1"
  expect city_origin(["street", "city"], needs_street: false) == "crm/1"
}

test "a fresh part of a group beats a stale whole, unless its missing field is required" {
  expect city_origin([], needs_street: false) == "web/1"
  expect city_origin([], needs_street: true) == "crm/1"
}

fn digits(value: Str) -> Text { value.bytes.filter(byte => byte.is_digit()).utf8_lossy() }

fn has_a_digit(value: Str) -> Bool { digits(value) != "" }

test "values whose keys are empty agree, unless they're invalid" {
  records = [phone("crm/1", "111"), phone("billing/1", "n/a"), phone("web/1", "unknown")]
  keyed = Field { name: "phone", key: digits }
  tested = Field { ..keyed, is_valid: has_a_digit }
  expect merge_by(Rule { fields: [keyed], strategy: :most_votes }, records).values["phone"] == "n/a"
  expect merge_by(Rule { fields: [tested], strategy: :most_votes }, records).values["phone"]
    == "111"
}
