// What counts as no value, and as filler around one or inside it.
import survivor { Field, Merged, Rule }
import ./helpers { merge_by, origin_name, record }
import ./samples { longest_name }

test "a name that nobody can see isn't listed" {
  unseen = each("\u{200e}", "\u{ad}", "\u{0}", "\u{3164}", "\u{202a} \u{202c}")
  merged = merge_by(Rule.field("name", :most_trusted), [
    record("crm/1", [("name", unseen)]),
    record("web/1", [("name", "Ada")]),
  ])

  expect merged.explain().lines() == ["name: uncontested", `  chosen     "Ada" from web/1, 1 vote`]
}

test "direction marks around a name add no length, but are kept" {
  marked = "\u{200e}Ann\u{200e}"
  records = [record("crm/1", [("name", marked)]), record("web/1", [("name", "Anna")])]
  longest = merge_by(Rule.field("name", :longest), records)
  expect longest.values.get("name") == "Anna" and longest.choices[0].reason == :strategy(:longest)
  expect merge_by(Rule.field("name", :most_trusted), records).values.get("name") == marked
}

test "soft hyphens and a fixed-width export's spaces don't beat a longer name" {
  (name, filled) = each(("Anna", "A\u{ad}n\u{ad}n"), ("Ren\u{e9}e", "R.     O"))
  merged = longest_name(name, filled)
  expect merged.values.get("name") == name and merged.choices[0].reason == :strategy(:longest)
}

test "a run of blanks that has whitespace is as long as one space" {
  merged = longest_name("A B", "A\u{200b}\t B")
  expect origin_name(merged, "name") == "crm/1"
  expect merged.choices[0].reason == :tie_breaker(:most_trusted)
}

test "a run of spaces is longer than none, and is kept" {
  merged = longest_name("AB", "A   B")
  expect merged.values.get("name") == "A   B" and merged.choices[0].reason == :strategy(:longest)
}

test "a required field that nobody can see is missing" {
  fields: List<Field> = [Field { name: "street", is_required: true }, Field { name: "city" }]
  merged = merge_by(Rule { fields, strategy: :most_trusted }, [
    record("crm/1", [("street", "\u{ad}"), ("city", "Leeds")]),
    record("web/1", [("street", "8 Abbey Walk"), ("city", "York")]),
  ])

  expect origin_name(merged, "street") == "web/1"
  expect merged.choices[0].rejected is [rejection]
    and "{rejection.origin}" == "crm/1"
    and rejection.fault == :missing("street")
}
