// How `:longest` measures a value, which is without the filler around it or inside it.
import survivor { Choice, Rule }
import ./helpers { chars_where, merge_by, origin_name, record, should_be_blank, without_filler }
import ./samples { longest_name }

fn longest_address() -> Rule { Rule.group(["street", "city"], :longest) }

test "padding and wide characters don't make a value longer" {
  records = [
    record("crm/1", [("street", each("Elm\u{a0}    ", "Åäö"))]),
    record("web/1", [("street", "Elms")]),
  ]

  expect origin_name(merge_by(longest_address(), records), "street") == "web/1"
}

test "a byte order mark or a zero-width space doesn't make a value longer" {
  records = [
    record("crm/1", [("street", each("\u{feff}   E", "\u{feff}Elm\u{200b}"))]),
    record("web/1", [("street", "Elms")]),
  ]

  expect origin_name(merge_by(longest_address(), records), "street") == "web/1"
}

test "direction marks around a name add no length, but are kept" {
  marked = "\u{200e}Ann\u{200e}"
  records = [record("crm/1", [("name", marked)]), record("web/1", [("name", "Anna")])]
  longest = merge_by(Rule.field("name", :longest), records)
  expect longest.values.get("name") == "Anna" and longest.choices[0].reason == :strategy(:longest)
  expect merge_by(Rule.field("name", :most_trusted), records).values.get("name") == marked
}

test "soft hyphens and a fixed-width export's spaces don't beat a longer name" {
  (name, filled) = each(("Anna", "A\u{ad}n\u{ad}n"), ("Ren\u{e9}e", "R.     O"))
  merged = longest_name(name, filled)
  expect merged.values.get("name") == name and merged.choices[0].reason == :strategy(:longest)
}

test "a run of blanks that has whitespace is as long as one space" {
  merged = longest_name("A B", "A\u{200b}\t B")
  expect origin_name(merged, "name") == "crm/1"
  expect merged.choices[0].reason == :tie_breaker(:most_trusted)
}

test "a run of spaces is longer than none, and is kept" {
  merged = longest_name("AB", "A   B")
  expect merged.values.get("name") == "A   B" and merged.choices[0].reason == :strategy(:longest)
}

fn longest_of(values: [Text]) -> Choice {
  records = values.map(value => record("web/1", [("street", value)]))
  merge_by(Rule { ..longest_address(), tie_breakers: [] }, records).choices[0]
}

test "a run of blanks adds no length, unless it's inside a value and has whitespace" {
  for c in chars_where(c => should_be_blank("{c}")) {
    expect longest_of(["{c}"]).winner is none
    expect longest_of(["{c} {c}Elm{c} {c}", "Oak"]).reason == :tie
    rival = if c.is_space() { "Oaks" } else { "Oak" }
    expect longest_of(["El{c}m", rival]).reason == :tie
    expect longest_of(["El{c}{c}m", rival]).reason == :tie
    expect longest_of(["El{c} {c}m", "Oaks"]).reason == :tie
  }
}

table Piece | text: Str {
  letter    | "a"
  accent    | "\u{301}"
  space     | " "
  tab       | "\t"
  wide      | "\u{3000}"
  control   | "\u{1f}"
  hyphen    | "\u{ad}"
  tag       | "\u{e0041}"
}

test "a value is just as long as it would be without its filler" (pieces: List<Piece>) {
  value = pieces.map(piece => piece.text).join("")
  if should_be_blank(value) { return }
  expect longest_of([value, "x".repeat(without_filler(value).char_count())]).reason == :tie
}

test "any other character adds one, wherever it is" (c: Char) {
  if should_be_blank("{c}") { return }
  expect longest_of(["{c}Elm{c}", "Birch"]).reason == :tie
}
