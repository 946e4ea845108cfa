import survivor { Field, Merged, Rule }
import unicode
import ./helpers { merge_by, named, origin_name, record }

fn winning_votes(merged: Merged) -> Int? { merged.choices[0].winner?.votes }

fn by_vote(field: Field) -> Rule { Rule { fields: [field], strategy: :most_votes } }

test "two sources outvote one that's trusted more" {
  records = [named("crm/1", "Ann"), named("web/1", "Bea"), named("shop/1", "Bea")]
  merged = merge_by(Rule.field("name", :most_votes), records)
  expect origin_name(merged, "name") == "shop/1" and winning_votes(merged) == 2
}

test "a thousand copies from one source are one vote" {
  copies = List.filled_by(1000, n => named("web/{n}", "Bea"))
  merged = merge_by(Rule.field("name", :most_votes), copies + [named("crm/1", "Ann")])
  expect merged.values.get("name") == "Ann" and winning_votes(merged) == 1
}

test "a source that gives two values has a vote for each" {
  records = [named("crm/1", "Ann"), named("crm/2", "Bea"), named("web/1", each("Ann", "Bea"))]
  expect winning_votes(merge_by(Rule.field("name", :most_votes), records)) == 2
}

test "a key lets spellings agree, and the winner keeps its own" {
  records = [named("crm/1", "Ann"), named("web/1", "bea"), named("shop/1", "BEA ")]
  expect merge_by(Rule.field("name", :most_votes), records).values.get("name") == "Ann"

  merged = merge_by(by_vote(Field { name: "name", key: unicode.name_key }), records)
  expect merged.values.get("name") == "BEA " and winning_votes(merged) == 2
}

fn is_capitalized(value: Str) -> Bool { value[0] is 'A'..='Z' }

test "an invalid value has no vote, even if its key agrees" {
  field = Field { name: "name", key: unicode.name_key, is_valid: is_capitalized }
  records = [named("crm/1", "Ann"), named("web/1", "bea"), named("shop/1", "Bea")]
  expect merge_by(by_vote(field), records).values.get("name") == "Ann"
}

test "a group only agrees as a whole" {
  merged = merge_by(Rule.group(["street", "city"], :most_votes), [
    record("crm/1", [("street", "1 Elm"), ("city", "Ely")]),
    record("billing/1", [("street", "2 Oak"), ("city", "Ely")]),
    record("shop/1", [("street", "2 Oak"), ("city", "Rye")]),
    record("web/1", [("street", "2 Oak")]),
  ])

  expect origin_name(merged, "street") == "crm/1" and winning_votes(merged) == 1
}

fn without_dashes(value: Str) -> Text { value.replace("-", "") }

test "a value whose key is empty doesn't agree with a gap" {
  fields: List<Field> = [Field { name: "street" }, Field { name: "flat", key: without_dashes }]
  merged = merge_by(Rule { fields, strategy: :most_votes }, [
    record("crm/1", [("street", "1 Elm"), ("flat", "-")]),
    record("web/1", [("street", "1 Elm")]),
  ])

  expect winning_votes(merged) == 1
}

test "without a key, values only agree if they're the same text" {
  other = each("ann", "Ann ", " Ann", "An\u{200b}n")
  merged = merge_by(Rule.field("name", :most_votes), [named("crm/1", "Ann"), named("web/1", other)])
  expect winning_votes(merged) == 1 and merged.choices[0].runners_up.size == 1
}
