import survivor { Field, Policy, Rule, merge }
import ./helpers { is_email, merge_by, origin_name, record, rejections, should_be_blank }

fn is_number_of_length(value: Str, length: Int) -> Bool {
  value.size == length and value.bytes.all(byte => byte.is_digit())
}

fn zip() -> Field { Field { name: "zip", is_valid: is_number_of_length(_, 5) } }

fn address() -> Rule {
  Rule { fields: [Field { name: "street", is_required: true }, zip()], strategy: :most_trusted }
}

test "an invalid value loses to a less trusted one, and is reported" {
  merged = merge_by(Rule { fields: [zip()], strategy: :most_trusted }, [
    record("crm/1", [("zip", "n/a")]),
    record("web/1", [("zip", "02134")]),
  ])

  expect merged.values.get("zip") == "02134"
  expect merged.choices[0].rejected is [rejection]
    and "{rejection.origin}" == "crm/1"
    and rejection.values.get("zip") == "n/a"
    and rejection.fault == :invalid("zip")
}

test "a field stays empty if its only value is invalid" {
  merged =
    merge_by(Rule { fields: [zip()], strategy: :most_trusted }, [record("crm/1", [("zip", "n/a")])])
  expect merged.values.is_empty() and merged.choices[0].winner is none
}

test "one invalid part rejects a record's whole group, but not its other fields" {
  merged = merge(Policy.new([["crm"], ["web"]], [address(), Rule.field("name", :most_trusted)]), [
    record("crm/1", [("name", "Ann"), ("street", "1 Elm St"), ("zip", "0")]),
    record("web/1", [("name", "Annie"), ("street", "2 Oak Row"), ("zip", "02134")]),
  ])

  expect merged.values.get("street") == "2 Oak Row" and origin_name(merged, "name") == "crm/1"
}

test "a group needs its required fields, and can do without the others" {
  merged = merge_by(address(), [
    record("crm/1", [("zip", "02134")]),
    record("web/1", [("street", "2 Oak Row"), ("zip", " ")]),
  ])

  expect merged.values == Map.of_pairs([("street", "2 Oak Row")])
  expect merged.choices[0].rejected.map(rejection => rejection.fault) == [:missing("street")]
}

test "a group is rejected for the first of its fields that has a fault" {
  street = Field { name: "street", is_required: true }
  email = Field { name: "email", is_valid: is_email }
  records = [record("crm/1", [("email", "none")])]
  expect rejections(merge_by(Rule { fields: [street, email], strategy: :most_trusted }, records))
    == [("crm/1", :missing("street"))]
  expect rejections(merge_by(Rule { fields: [email, street], strategy: :most_trusted }, records))
    == [("crm/1", :invalid("email"))]
}

test "a record with nothing for a group isn't reported as rejected" {
  expect merge_by(address(), [record("crm/1", [])]).choices[0].rejected.is_empty()
}

test "without a test of its own, a field accepts any value that isn't blank" (value: Text) {
  merged = merge_by(Rule.field("name", :most_trusted), [record("crm/1", [("name", value)])])
  expect merged.values.get("name") == if should_be_blank(value) { none } else { value }
  expect merged.choices[0].rejected.is_empty()
}

fn is_filled(value: Str) -> Bool { not should_be_blank(value) or panic("asked about a blank") }

fn filled_key(value: Str) -> Text { "{is_filled(value)}" }

test "a caller's functions are never asked about a blank" {
  flat = Field { name: "flat", is_valid: is_filled, key: filled_key }
  merged = merge_by(Rule { fields: [Field { name: "street" }, flat], strategy: :most_votes }, [
    record("crm/1", [("street", "1 Elm St"), ("flat", each("", " ", "\u{200e}"))]),
    record("web/1", [("street", "1 Elm St")]),
  ])

  expect merged.choices[0].winner?.votes == 2
}
