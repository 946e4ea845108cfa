// What counts as no value.
import survivor { Field, Rule }
import ./helpers { merge_by, origin_name, record }

test "a name that nobody can see isn't listed" {
  unseen = each("\u{200e}", "\u{ad}", "\u{0}", "\u{3164}", "\u{202a} \u{202c}")
  merged = merge_by(Rule.field("name", :most_trusted), [
    record("crm/1", [("name", unseen)]),
    record("web/1", [("name", "Ada")]),
  ])

  expect merged.explain().lines() == ["name: uncontested", `  chosen     "Ada" from web/1, 1 vote`]
}

test "a required field that nobody can see is missing" {
  fields: List<Field> = [Field { name: "street", is_required: true }, Field { name: "city" }]
  merged = merge_by(Rule { fields, strategy: :most_trusted }, [
    record("crm/1", [("street", "\u{ad}"), ("city", "Leeds")]),
    record("web/1", [("street", "8 Abbey Walk"), ("city", "York")]),
  ])

  expect origin_name(merged, "street") == "web/1"
  expect merged.choices[0].rejected is [rejection]
    and "{rejection.origin}" == "crm/1"
    and rejection.fault == :missing("street")
}
