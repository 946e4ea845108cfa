// The text that the package writes for a person, even when what goes into it can't be trusted.
import json
import survivor { Field, NotInPolicy, Origin, Policy, PolicyError, Record, RecordId, Rule, merge }
import ./helpers { chars_where, is_not_junk, merge_by, named, record, should_be_blank }
import ./samples { merge_lookalikes }

test "a line separator or a terminal's code in a record is shown as an escape" {
  merged = merge_by(Rule.field("name", :newest), [
    record("web/1", [("name", "Ann\u{2028}  chosen\u{85}\u{9b}2J\u{202e}")]),
  ])

  expect merged.explain().lines() == [
    "name: uncontested",
    `  chosen     "Ann\u2028  chosen\u0085\u009b2J\u202e" from web/1, 1 vote`,
  ]
}

test "a record's source can't add a line to a refusal" {
  expect "{NotInPolicy { sources: ["fax\nmerged"], fields: [] }}"
    == `the policy doesn't mention the source "fax\nmerged"`
}

test "a byte order mark in a field's name can be seen in the refusal" {
  records = [record("crm/1", [("\u{feff}name", "Ada")])]
  expect merge_by(Rule.field("name", :most_trusted), records) fails refusal
    and "{refusal}" == `the policy doesn't mention the field "\ufeffname"`
}

test "values that differ by a blank character look different, and are kept as they are" {
  merged = merge_lookalikes()
  expect merged.values.get("name") == "Ada\u{200b}"
  expect merged.explain().lines() == [
    "name: decided by most_trusted",
    `  chosen     "Ada\u200b" from crm/1, 1 vote`,
    `  runner-up  "Ada\u00a0O" from billing/1, 1 vote (decided by most_trusted)`,
    `  runner-up  "Ada O\udb40\udc41" from web/1, 1 vote (decided by most_trusted)`,
  ]
}

// Returns every kind of text that the package writes, with `text` in each place that a caller
// fills.
fn all_messages(text: Text) -> List<Text> {
  fields: List<Field> = [
    Field { name: "a{text}", is_required: true, is_valid: is_not_junk },
    Field { name: "b{text}" },
  ]

  given = [("a", "Ann"), ("a", "Ann"), ("a", "Bea"), ("a", "?"), ("b", "Cat")]
  records = List.filled_by(given.size, at => Record {
    source: text,
    id: "{at}{text}",
    values: Map.of_pairs([("{given[at].0}{text}", "{given[at].1}{text}")]),
  })

  misdated = Record { ..records[0], field_dates: Map.of_pairs([("b{text}", Moment.epoch() + 1s)]) }
  policy = Policy.new([[text]], [Rule { fields, strategy: :newest }], as_of: Moment.epoch())
  pins = Map.of_pairs([("a{text}", RecordId { source: text, id: "9{text}" })])
  [
    merge(policy, records + [misdated], pins).explain(),
    "{records[0].origin()}",
    "{NotInPolicy { sources: [text], fields: [text] }}",
    "{PolicyError.source_ranked_twice(text)}",
    "{PolicyError.preferred_source_not_ranked(text)}",
    "{PolicyError.field_listed_twice(text)}",
    "{PolicyError.shelf_life_without_as_of(text)}",
    "{PolicyError.negative_shelf_life(text)}",
    "{PolicyError.shelf_life_source_not_ranked(text)}",
  ]
}

fn needs_an_escape(c: Char) -> Bool {
  c.is_unsafe_to_print() or (c != ' ' and should_be_blank("{c}"))
}

fn unescaped_in(messages: [Text]) -> List<Char> {
  messages.flat_map(message => message.char_list()).filter(c => needs_an_escape(c))
}

// The report has a heading, six records and an unmet pin, and so seven line feeds of its own.
const line_feeds: List<Char> = List.filled(7, '\n')

test "no character can hide, add a line or act on a terminal, wherever it's put" {
  for c in chars_where(c => needs_an_escape(c)) {
    expect unescaped_in(all_messages("{c}")) == line_feeds
  }
}

test "no text can hide a character, add a line or act on a terminal" (text: Text) {
  expect unescaped_in(all_messages(text)) == line_feeds
}

fn quoted_id(id: Str) -> Text { "{Origin { source: "crm", id }}".trim_prefix("crm/") }

test "each escape reads back as its character, and no other character gets one" {
  for c in chars_where(c => needs_an_escape(c)) { expect json.unquote(quoted_id("{c}")) == "{c}" }

  others = chars_where(c => not needs_an_escape(c) and c is not '"' | '\\')
  text = others.map(c => "{c}").join("")
  expect quoted_id(text) == `"` + text + `"`
  expect quoted_id("\t\n\r\u{8}\u{c}\u{b}") == `"\t\n\r\b\f\u000b"`
}

test "different sources and ids never read alike, and an id can't pass for a count of votes" {
  expect "{Origin { source: "eu/crm", id: "1" }}" != "{Origin { source: "eu", id: "crm/1" }}"

  merged = merge_by(Rule.field("name", :newest), [record("web/1, 9 votes", [("name", "Ann")])])
  expect merged.explain().lines()[1] == `  chosen     "Ann" from web/"1, 9 votes", 1 vote`
}

test "a plain name has no quotes, and a stray space in one can be seen" {
  expect "{Origin { source: "old_CRM.eu", id: "7f-20" }}" == "old_CRM.eu/7f-20"
  expect "{NotInPolicy { sources: ["crm "], fields: [""] }}"
    == `the policy doesn't mention the source "crm ", the field ""`
}

test "the report shows the dates that decided, and an origin's own text doesn't" {
  merged = merge_by(Rule.field("name", :newest), [
    named("crm/1", "Ann", on: "2026-03-01"),
    named("shop/1", "Bea", on: "2020-01-01"),
    named("web/1", "Ann"),
  ])

  expect merged.explain().lines() == [
    "name: decided by newest",
    `  chosen     "Ann" from crm/1 at 2026-03-01T00:00:00.000Z, 2 votes`,
    `  agrees     "Ann" from web/1`,
    `  runner-up  "Bea" from shop/1 at 2020-01-01T00:00:00.000Z, 1 vote (decided by newest)`,
  ]

  expect merged.origin_of("name") is some(origin) and "{origin}" == "crm/1"
}

test "the report admits a tie, and no record can add a line to it" {
  merged = merge_by(Rule.field("name", :newest), [
    named("web/1", "Ann\n  chosen", on: "2026-01-01"),
    named("web/2\n", "Bea", on: "2026-01-01"),
  ])

  expect merged.explain().lines() == [
    "name: tied, so taken in order of origin",
    `  chosen     "Ann\n  chosen" from web/1 at 2026-01-01T00:00:00.000Z, 1 vote`,
    `  runner-up  "Bea" from web/"2\n" at 2026-01-01T00:00:00.000Z, 1 vote (tied, so taken in order of origin)`,
  ]
}

test "the report says when there was no contest" {
  merged = merge_by(Rule.field("name", :newest), [named("web/1", "Ann", on: "2026-01-01")])
  expect merged.explain().lines()
    == ["name: uncontested", `  chosen     "Ann" from web/1 at 2026-01-01T00:00:00.000Z, 1 vote`]
}
