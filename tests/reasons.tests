import survivor { Choice, Record, Rule }
import ./helpers { dated, merge_by }

fn named(name: Str, day: Int, value: Str) -> Record { dated(name, day, [("name", value)]) }

fn by_trust(records: [Record]) -> Choice {
  merge_by(Rule.field("name", :most_trusted), records).choices[0]
}

test "a choice says when there was nothing to decide" {
  expect by_trust([]).reason == :no_candidates
  expect by_trust([named("web/1", 1, "Ann")]).reason == :uncontested
  expect by_trust([named("web/1", 1, "Ann"), named("crm/1", 1, "Ann")]).reason == :uncontested
}

test "runners-up come best first, each with the step at which it lost" {
  choice = by_trust([
    named("web/1", 9, "Ann"),
    named("web/2", 9, "Eve"),
    named("shop/1", 1, "Dee"),
    named("shop/2", 2, "Cat"),
    named("shop/3", 2, "Ann"),
  ])

  expect choice.winner is some(winner) and "{winner.origin}" == "shop/3"
  expect choice.reason == :tie_breaker(:most_votes)
  expect choice.supporters.map(supporter => "{supporter.origin}") == ["web/1"]
  expect choice.runners_up.map(other => ("{other.candidate.origin}", other.reason)) == [
    ("shop/2", :tie_breaker(:most_votes)),
    ("shop/1", :tie_breaker(:newest)),
    ("web/2", :strategy(:most_trusted)),
  ]
}

test "the reason is about the best rival, and not a record that agrees" {
  choice = by_trust([named("crm/1", 2, "Ann"), named("crm/2", 1, "Ann"), named("web/1", 3, "Bea")])
  expect choice.reason == :strategy(:most_trusted)
}

test "a tie is admitted" {
  choice = by_trust([named("shop/1", 1, "Ann"), named("billing/2", 1, "Bea")])
  expect choice.reason == :tie and choice.winner?.origin.source == "billing"
}

test "a record that's passed twice is listed once" {
  records = [named("crm/1", 1, "Ann"), named("web/1", 1, "Bea")]
  expect by_trust(records[..] + records) == by_trust(records)
}

test "the report admits a tie, and no record can add a line to it" {
  merged = merge_by(Rule.field("name", :newest), [
    named("web/1", 1, "Ann\n  chosen"),
    named("web/2\n", 1, "Bea"),
  ])

  expect merged.explain().lines() == [
    "name: tied, so taken in order of origin",
    `  chosen     "Ann\n  chosen" from web/1 at 1970-01-02T00:00:00.000Z, 1 vote`,
    `  runner-up  "Bea" from web/"2\n" at 1970-01-02T00:00:00.000Z, 1 vote (tied, so taken in order of origin)`,
  ]
}

test "the report says when there was no contest" {
  expect merge_by(Rule.field("name", :newest), [named("web/1", 1, "Ann")]).explain().lines()
    == ["name: uncontested", `  chosen     "Ann" from web/1 at 1970-01-02T00:00:00.000Z, 1 vote`]
}
