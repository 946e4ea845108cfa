import survivor {
  Choice, Field, Merged, NotInPolicy, Pin, Policy, Reason, Record, RecordId, Rule, merge,
}
import ./helpers {
  is_not_junk, lower, midnight, origin_name, phone, pinning, record, today, updated_on,
}

const sources: List<List<Text>> = [["crm"], ["billing"], ["web"]]

fn merge_pinned(rules: [Rule], records: [Record], pins: [(Text, Text)]) -> Merged {
  merge(Policy.new(sources, copy rules), records, pinning(pins))
}

fn by_trust(field: Str) -> Rule { Rule.field(field, :most_trusted) }

fn losers(choice: Choice) -> List<(Text, Reason)> {
  choice.runners_up.map(loser => ("{loser.candidate.origin}", loser.reason))
}

fn unmet(merged: Merged) -> List<Text> {
  merged.choices.flat_map(choice => choice.unmet_pins.map(pin => "{pin}"))
}

test "a pin decides its own field, in its own merge" {
  policy = Policy.new(sources, [by_trust("name"), by_trust("phone")])
  records = [
    record("crm/1", [("name", "A."), ("phone", "111")]),
    record("billing/1", [("name", "Ada"), ("phone", "222")]),
    record("web/1", [("name", "Ada O"), ("phone", "333")]),
  ]

  merged = merge(policy, records, pinning([("phone", "web/1")]))
  expect merged.values == Map.of_pairs([("name", "A."), ("phone", "333")])
  expect origin_name(merged, "phone") == "web/1"
  expect merged.explain().lines() == [
    "name: decided by most_trusted",
    `  chosen     "A." from crm/1, 1 vote`,
    `  runner-up  "Ada" from billing/1, 1 vote (decided by most_trusted)`,
    `  runner-up  "Ada O" from web/1, 1 vote (decided by most_trusted)`,
    "phone: decided by pin",
    `  chosen     "333" from web/1, 1 vote`,
    `  runner-up  "111" from crm/1, 1 vote (decided by pin)`,
    `  runner-up  "222" from billing/1, 1 vote (decided by pin)`,
  ]

  expect merge(policy, records).values == Map.of_pairs([("name", "A."), ("phone", "111")])
}

test "a pin changes no votes, and the others keep their order" {
  rules = [Rule.field("phone", :most_votes)]
  records = [phone("crm/1", "111"), phone("billing/1", "111"), phone("web/1", "222")]
  expect merge_pinned(rules, records, [("phone", "web/1")]).explain().lines() == [
    "phone: decided by pin",
    `  chosen     "222" from web/1, 1 vote`,
    `  runner-up  "111" from crm/1, 2 votes (decided by pin)`,
    `  runner-up  "111" from billing/1, 2 votes (decided by pin)`,
  ]

  expect merge_pinned(rules, records, [("phone", "billing/1")]).explain().lines() == [
    "phone: decided by pin",
    `  chosen     "111" from billing/1, 2 votes`,
    `  agrees     "111" from crm/1`,
    `  runner-up  "222" from web/1, 1 vote (decided by pin)`,
  ]
}

test "a pin picks the spelling, even if nothing disagrees" {
  rule = Rule { fields: [Field { name: "name", key: lower }], strategy: :most_trusted }
  records = [record("crm/1", [("name", "ADA")]), record("web/1", [("name", "Ada")])]
  expect merge_pinned([rule], records, [("name", "web/1")]).explain().lines() == [
    "name: uncontested",
    `  chosen     "Ada" from web/1, 2 votes`,
    `  agrees     "ADA" from crm/1`,
  ]
}

test "a pin follows its record as new versions arrive" {
  rules = [Rule.field("phone", :newest)]
  var records: List<Record> = [
    updated_on("crm/1", "2026-12-01", [("phone", "111")]),
    updated_on("web/1", "2020-01-01", [("phone", "222")]),
  ]

  before = merge_pinned(rules, records, [("phone", "web/1")])
  expect before.values.get("phone") == "222" and before.choices[0].reason == :pin

  records.push(updated_on("web/1", "2026-03-01", [("phone", "333")]))
  after = merge_pinned(rules, records, [("phone", "web/1")])
  expect after.values.get("phone") == "333" and after.choices[0].reason == :pin
  expect after.origin_of("phone")?.updated == midnight("2026-03-01")
}

test "a pin stays with the current version while a correction is in the future" {
  policy = Policy.new(sources, [by_trust("phone")], as_of: today())
  records = [
    phone("crm/1", "333"),
    phone("web/1", "222", on: "2026-06-01"),
    phone("web/1", "333", on: "2027-01-02"),
  ]

  expect merge(policy, records, pinning([("phone", "web/1")])).explain().lines() == [
    "phone: decided by pin",
    `  chosen     "222" from web/1 at 2026-06-01T00:00:00.000Z, 1 vote`,
    `  runner-up  "333" from crm/1, 1 vote (decided by pin)`,
    `  rejected   "333" from web/1 at 2027-01-02T00:00:00.000Z (in the future)`,
  ]
}

test "a pin comes before a preferred source, and names only one of a source's records" {
  rule = Rule { ..by_trust("phone"), preferred_sources: ["billing"] }
  records = [phone("billing/2", "111"), phone("web/1", "222"), phone("web/2", "333")]
  merged = merge_pinned([rule], records, [("phone", "web/2")])
  expect origin_name(merged, "phone") == "web/2"
  expect losers(merged.choices[0]) == [("billing/2", :pin), ("web/1", :pin)]
}

test "the rule decides between the current versions of a pinned record, and admits a tie" {
  records = [phone("crm/1", "111"), phone("web/1", "333"), phone("web/1", "222")]
  merged = merge_pinned([by_trust("phone")], records, [("phone", "web/1")])
  expect merged.values.get("phone") == "222" and merged.choices[0].reason == :tie
  expect losers(merged.choices[0]) == [("web/1", :tie), ("crm/1", :pin)]
}

const address: List<Text> = ["street", "flat", "city"]

test "a pin on one field of a group brings the whole group, with its gaps" {
  merged = merge_pinned(
    [Rule.group(address, :most_trusted)],
    [
      record("crm/1", [("street", "1 Elm St"), ("flat", "4B"), ("city", "Leeds")]),
      record("web/1", [("street", "2 Oak Row"), ("city", "York")]),
    ],
    [(each("street", "city"), "web/1")],
  )

  expect merged.values == Map.of_pairs([("street", "2 Oak Row"), ("city", "York")])
}

test "of a pinned record's current versions, the one that meets every pin wins" {
  merged = merge_pinned(
    [Rule.group(address, :most_trusted)],
    [
      record("web/1", [("street", "2 Oak Row")]),
      record("web/1", [("street", "2 Oak Row"), ("flat", "4B")]),
    ],
    [("street", "web/1"), ("flat", "web/1")],
  )

  expect merged.values.get("flat") == "4B" and merged.choices[0].reason == :pin
  expect unmet(merged).is_empty()
}

test "a pin to no record, or to one with no value, is listed as unmet" {
  merged = merge_pinned(
    [by_trust("name"), by_trust("phone")],
    [phone("crm/1", "111"), phone("web/1", "222")],
    [("phone", "web/9"), ("name", "crm/1")],
  )

  expect merged.choice_for("phone")?.unmet_pins
    == [Pin { field: "phone", record: RecordId { source: "web", id: "9" } }]
  expect merged.explain().lines() == [
    "name: no valid candidates",
    "  unmet pin  name to crm/1",
    "phone: decided by most_trusted",
    `  chosen     "111" from crm/1, 1 vote`,
    `  runner-up  "222" from web/1, 1 vote (decided by most_trusted)`,
    "  unmet pin  phone to web/9",
  ]
}

test "a pin can't bring back a value that's blank, invalid, superseded, in the future or stale" {
  rule = Rule {
    fields: [Field { name: "phone", is_valid: is_not_junk }],
    strategy: :most_trusted,
    shelf_life: 24h * 365,
  }

  cases: List<List<Record>> = [
    [updated_on("web/1", "2026-12-01", [("phone", " ")])],
    [updated_on("web/1", "2026-12-01", [("phone", "?")])],
    [updated_on("web/1", "2026-11-01", [("phone", "222")]), updated_on("web/1", "2026-12-01", [])],
    [updated_on("web/1", "2027-02-01", [("phone", "222")])],
    [updated_on("web/1", "2020-01-01", [("phone", "222")])],
  ]

  policy = Policy.new(sources, [rule], as_of: today())
  records = cases[each(0..cases.size)] + [updated_on("crm/1", "2026-12-01", [("phone", "111")])]
  merged = merge(policy, records, pinning([("phone", "web/1")]))
  expect merged.values.get("phone") == "111"
  expect merged.explain() == "{merge(policy, records).explain()}\n  unmet pin  phone to web/1"
}

test "a pin is followed if every candidate is stale, and the choice is still marked" {
  rule = Rule { ..by_trust("phone"), shelf_life: 24h }
  policy = Policy.new(sources, [rule], as_of: today())
  records = [phone("crm/1", "111"), phone("web/1", "222")]
  merged = merge(policy, records, pinning([("phone", "web/1")]))
  expect merged.values.get("phone") == "222" and unmet(merged).is_empty()
  expect merged.explain().lines()[0] == "phone: decided by pin (stale)"
}

const addresses: List<Record> = [
  record("crm/1", [("street", "1 Elm St"), ("flat", "4B"), ("city", "Leeds")]),
  record("billing/1", [("street", "2 Oak Row"), ("city", "York")]),
  record("web/1", [("street", "3 Ash Way"), ("flat", "9"), ("city", "Hull")]),
]

test "a pin to a gap in a group is unmet, whether or not its record wins" {
  rules = [Rule.group(address, :most_trusted)]
  alone = merge_pinned(rules, addresses, [("flat", "billing/1")])
  expect alone.values == addresses[0].values and unmet(alone) == ["flat to billing/1"]

  both = merge_pinned(rules, addresses, [("flat", "billing/1"), ("city", "billing/1")])
  expect both.values == addresses[1].values and unmet(both) == ["flat to billing/1"]
}

test "pins to different records don't split a group, and the rule decides between them" {
  pins: List<(Text, Text)> = [("street", "web/1"), ("city", "billing/1")]
  expect merge_pinned([Rule.group(address, :most_trusted)], addresses, pins).explain().lines() == [
    "street, flat, city: decided by most_trusted",
    `  chosen     "2 Oak Row", -, "York" from billing/1, 1 vote`,
    `  runner-up  "3 Ash Way", "9", "Hull" from web/1, 1 vote (decided by most_trusted)`,
    `  runner-up  "1 Elm St", "4B", "Leeds" from crm/1, 1 vote (decided by pin)`,
    "  unmet pin  street to web/1",
  ]
}

test "the record that meets the most of a group's pins wins" {
  pins: List<(Text, Text)> = [("street", "web/1"), ("flat", "web/1"), ("city", "crm/1")]
  merged = merge_pinned([Rule.group(address, :most_trusted)], addresses, pins)
  expect merged.values == addresses[2].values and unmet(merged) == ["city to crm/1"]
}

test "unmet pins are listed in the order of the rule's fields" {
  pins: List<(Text, Text)> = [("city", "crm/8"), ("street", "web/9")]
  expect unmet(merge_pinned([Rule.group(address, :newest)], addresses, pins))
    == ["street to web/9", "city to crm/8"]
}

fn ignoring_notes() -> Policy {
  Policy.new(sources, [by_trust("phone")], ignored_fields: ["notes"])
}

test "a pin's source and field have to be in the policy" {
  expect merge(ignoring_notes(), [phone("crm/1", "111")], pinning([
    ("fone", "fax/1"),
  ])) fails refusal and "{refusal}" == "the policy doesn't mention the source fax, the field fone"
  expect merge(ignoring_notes(), [], pinning([("fone", "crm/1")])) fails NotInPolicy {
    sources: [],
    fields: ["fone"],
  }

  expect merge(ignoring_notes(), [], pinning([
    (each("phone", "notes"), "fax/1"),
  ])) fails NotInPolicy { sources: ["fax"], fields: [] }
}

test "a pin's unknown names are listed among the records', once each and in order" {
  records = [record("fax/1", [("fone", "111"), ("zip", "1")])]
  pins = pinning([("fone", "fax/1"), ("age", "app/1")])
  expect merge(ignoring_notes(), records, pins) fails NotInPolicy {
    sources: ["app", "fax"],
    fields: ["age", "fone", "zip"],
  }
}

test "a pin on an ignored field does nothing" {
  records = [record("crm/1", [("phone", "111"), ("notes", "Call back")]), phone("web/1", "222")]
  plain = merge(ignoring_notes(), records)
  pinned = merge(ignoring_notes(), records, pinning([("notes", each("crm/1", "web/1", "web/9"))]))
  expect pinned == plain and pinned.explain() == plain.explain()
}
