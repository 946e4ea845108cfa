import survivor { NotInPolicy, Policy, Rule, merge }
import ./helpers { merge_by, origin_name, record }

test "each field comes from the most trusted record that has it" {
  policy = Policy.new(
    [["crm"], ["web"]],
    [Rule.field("name", :most_trusted), Rule.field("phone", :most_trusted)],
  )
  merged = merge(policy, [
    record("web/1", [("name", "Annie"), ("phone", "555-0100")]),
    record("crm/1", [("name", "Ann")]),
  ])

  expect merged.values == Map.of_pairs([("name", "Ann"), ("phone", "555-0100")])
  expect origin_name(merged, "name") == "crm/1" and origin_name(merged, "phone") == "web/1"
  expect merged.choice_for("email") is none and merged.origin_of("email") is none
}

test "a blank isn't a value, and a value isn't trimmed" {
  merged = merge_by(Rule.field("name", :most_trusted), [
    record("crm/1", [("name", each("", " \t\n", "\u{a0}\u{200b}"))]),
    record("web/1", [("name", " Ann ")]),
  ])

  expect merged.values.get("name") == " Ann "
}

test "a gap in the winning group isn't filled from another record" {
  merged = merge_by(Rule.group(["street", "flat"], :most_trusted), [
    record("web/1", [("street", "2 Oak Row"), ("flat", "4B")]),
    record("crm/1", [("street", "1 Elm St"), ("flat", "")]),
  ])

  expect merged.values == Map.of_pairs([("street", "1 Elm St")])
  expect origin_name(merged, "street") == "crm/1" and merged.origin_of("flat") is none
}

test "no records give an empty record" {
  merged = merge_by(Rule.field("name", :most_trusted), [])
  expect merged.values.is_empty() and merged.choices[0].winner is none
}

test "a tie goes the same way in either order, even between versions of one record" {
  ann = record("shop/1", [("name", "Ann")])
  bea = record(each("shop/1", "shop/2"), [("name", "Bea")])
  merged = merge_by(Rule.field("name", :most_trusted), [bea, ann])
  expect merged.values.get("name") == "Ann"
    and merged == merge_by(Rule.field("name", :most_trusted), [ann, bea])
}

test "an ignored field is left out" {
  policy = Policy.new([["crm"]], [Rule.field("name", :most_trusted)], ignored_fields: ["notes"])
  merged = merge(policy, [record("crm/1", [("name", "Ann"), ("notes", "Call back")])])
  expect merged.values == Map.of_pairs([("name", "Ann")])
}

test "every source and field that the policy doesn't mention is reported" {
  records = [record("fax/1", [("zip", "1"), ("age", "")]), record("CRM/1", [("zip", "2")])]
  expect merge_by(Rule.field("name", :most_trusted), records) fails NotInPolicy {
    sources: ["CRM", "fax"],
    fields: ["age", "zip"],
  }

  expect "{NotInPolicy { sources: ["fax"], fields: ["zip"] }}"
    == "the policy doesn't mention the source fax, the field zip"
}
