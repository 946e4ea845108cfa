test "earlier tiers are trusted more, and sources in one tier equally" {
  policy = Policy.new([["crm"], ["billing", "shop"]], [])
  rule = Rule.field("name", :most_trusted)
  expect policy.trust(rule, "crm") > policy.trust(rule, "shop")
  expect policy.trust(rule, "billing") == policy.trust(rule, "shop")
  expect policy.ranks("crm") and not policy.ranks("CRM")
}

test "a policy knows the fields that it chooses or ignores" {
  policy =
    Policy.new([], [Rule.group(["street", "city"], :most_trusted)], ignored_fields: ["notes"])
  expect policy.knows("city") and policy.knows("notes") and not policy.knows("phone")
}

test "a source has only one rank" {
  expect Policy.new([["crm"], ["shop", "crm"]], []) fails :source_ranked_twice("crm")
}

test "a field has only one rule" {
  city = Rule.field("city", :most_trusted)
  expect Policy.new(
    [],
    [Rule.group(["street", "city"], :most_trusted), city],
  ) fails :field_listed_twice("city")
  expect Policy.new([], [Rule.group(["city", "city"], :most_trusted)]) fails :field_listed_twice(
    "city"
  )
  expect Policy.new([], [city], ignored_fields: ["city"]) fails :field_listed_twice("city")
}

test "a rule needs a field" {
  expect Policy.new([], [Rule.group([], :most_trusted)]) fails :rule_without_fields
}

test "a rule can only prefer a source that's ranked" {
  rule = Rule { ..Rule.field("name", :most_trusted), preferred_sources: ["CRM"] }
  expect Policy.new([["crm"]], [rule]) fails :preferred_source_not_ranked("CRM")
}

test "a repeat is refused inside one tier, and among the ignored fields" {
  expect Policy.new([["crm", "shop", "shop"]], []) fails :source_ranked_twice("shop")
  expect Policy.new([], [], ignored_fields: ["age", "notes", "notes"]) fails :field_listed_twice(
    "notes"
  )
}

test "a refusal names the one that's at fault, and not the first in its list" {
  expect Policy.new(
    [],
    [Rule.group(["street", "city", "city"], :newest)],
  ) fails :field_listed_twice("city")

  rule = Rule { ..Rule.field("name", :most_trusted), preferred_sources: ["crm", "fax"] }
  expect Policy.new([["crm"]], [rule]) fails :preferred_source_not_ranked("fax")
}

fn phone_policy(general: Duration?, own: [(Text, Duration)], as_of: Moment?) -> Policy {
  rule = Rule {
    ..Rule.group(["phone", "extension"], :newest),
    shelf_life: general,
    source_shelf_lives: Map.of_pairs(own),
  }

  Policy.new([["crm"], ["web"]], [Rule.field("name", :newest), rule], as_of: as_of)
}

test "a shelf life needs an as-of time" {
  expect phone_policy(none, [("web", 24h)], none) fails :shelf_life_without_as_of("phone")
  expect phone_policy(0s, [], none) fails :shelf_life_without_as_of("phone")
}

test "a shelf life can be zero, but not negative" {
  now = Moment.epoch()
  expect phone_policy(0s, [("web", 0s)], now) succeeds
  expect phone_policy(each(-1s, -1us), [], now) fails :negative_shelf_life("phone")
  expect phone_policy(24h, [("crm", 24h), ("web", -1s)], now) fails :negative_shelf_life("phone")
}

test "only a ranked source can have its own shelf life" {
  own: List<(Text, Duration)> = [("web", 24h), ("fax", 24h)]
  expect phone_policy(none, own, Moment.epoch()) fails :shelf_life_source_not_ranked("phone")
}

test "a missing as-of time is reported first, then a negative shelf life, then its source" {
  own: List<(Text, Duration)> = [("fax", 24h)]
  expect phone_policy(-1s, own, none) fails error
    and "{error}" == "the rule for phone has a shelf life, but the policy has no as-of time"
  expect phone_policy(-1s, own, Moment.epoch()) fails error
    and "{error}" == "the rule for phone has a negative shelf life"
  expect phone_policy(24h, own, Moment.epoch()) fails error
    and "{error}" == "the rule for phone has a shelf life for a source that isn't ranked"
}

test "each refusal says what's wrong" {
  expect "{PolicyError.source_ranked_twice("crm")}" == "the source crm is ranked twice"
  expect "{PolicyError.preferred_source_not_ranked("crm")}"
    == "the preferred source crm isn't ranked"
  expect "{PolicyError.field_listed_twice("zip")}" == "the field zip is listed twice"
  expect "{PolicyError.rule_without_fields}" == "a rule has no fields"
  expect "{PolicyError.shelf_life_without_as_of("zip")}"
    == "the rule for zip has a shelf life, but the policy has no as-of time"
  expect "{PolicyError.negative_shelf_life("zip")}" == "the rule for zip has a negative shelf life"
  expect "{PolicyError.shelf_life_source_not_ranked("zip")}"
    == "the rule for zip has a shelf life for a source that isn't ranked"
}
