test "earlier tiers are trusted more, and sources in one tier equally" {
  policy = Policy.new([["crm"], ["billing", "shop"]], [])
  rule = Rule.field("name", :most_trusted)
  expect policy.trust(rule, "crm") > policy.trust(rule, "shop")
  expect policy.trust(rule, "billing") == policy.trust(rule, "shop")
  expect policy.ranks("crm") and not policy.ranks("CRM")
}

test "a policy knows the fields that it chooses or ignores" {
  policy =
    Policy.new([], [Rule.group(["street", "city"], :most_trusted)], ignored_fields: ["notes"])
  expect policy.knows("city") and policy.knows("notes") and not policy.knows("phone")
}

test "a source has only one rank" {
  expect Policy.new([["crm"], ["shop", "crm"]], []) fails :source_ranked_twice("crm")
}

test "a field has only one rule" {
  city = Rule.field("city", :most_trusted)
  expect Policy.new(
    [],
    [Rule.group(["street", "city"], :most_trusted), city],
  ) fails :field_listed_twice("city")
  expect Policy.new([], [Rule.group(["city", "city"], :most_trusted)]) fails :field_listed_twice(
    "city"
  )
  expect Policy.new([], [city], ignored_fields: ["city"]) fails :field_listed_twice("city")
}

test "a rule needs a field" {
  expect Policy.new([], [Rule.group([], :most_trusted)]) fails :rule_without_fields
}

test "a rule can only prefer a source that's ranked" {
  rule = Rule { ..Rule.field("name", :most_trusted), preferred_sources: ["CRM"] }
  expect Policy.new([["crm"]], [rule]) fails :preferred_source_not_ranked("CRM")
}

test "a repeat is refused inside one tier, and among the ignored fields" {
  expect Policy.new([["crm", "shop", "shop"]], []) fails :source_ranked_twice("shop")
  expect Policy.new([], [], ignored_fields: ["age", "notes", "notes"]) fails :field_listed_twice(
    "notes"
  )
}

test "a refusal names the one that's at fault, and not the first in its list" {
  expect Policy.new(
    [],
    [Rule.group(["street", "city", "city"], :newest)],
  ) fails :field_listed_twice("city")

  rule = Rule { ..Rule.field("name", :most_trusted), preferred_sources: ["crm", "fax"] }
  expect Policy.new([["crm"]], [rule]) fails :preferred_source_not_ranked("fax")
}

test "each refusal says what's wrong" {
  expect "{PolicyError.source_ranked_twice("crm")}" == "the source crm is ranked twice"
  expect "{PolicyError.preferred_source_not_ranked("crm")}"
    == "the preferred source crm isn't ranked"
  expect "{PolicyError.field_listed_twice("zip")}" == "the field zip is listed twice"
  expect "{PolicyError.rule_without_fields}" == "a rule has no fields"
}
