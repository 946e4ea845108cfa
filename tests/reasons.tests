import survivor { Choice, Record, Rule }
import ./helpers { merge_by, named }

fn choose_name(records: [Record]) -> Choice {
  merge_by(Rule.field("name", :most_trusted), records).choices[0]
}

test "a choice says when there was nothing to decide" {
  expect choose_name([]).reason == :no_candidates
  expect choose_name([named("web/1", "Ann", on: "2026-01-01")]).reason == :uncontested
  expect choose_name([
    named("web/1", "Ann", on: "2026-01-01"),
    named("crm/1", "Ann", on: "2026-01-01"),
  ]).reason == :uncontested
}

test "runners-up come best first, each with the step at which it lost" {
  choice = choose_name([
    named("web/1", "Ann", on: "2026-01-09"),
    named("web/2", "Eve", on: "2026-01-09"),
    named("shop/1", "Dee", on: "2026-01-01"),
    named("shop/2", "Cat", on: "2026-01-02"),
    named("shop/3", "Ann", on: "2026-01-02"),
  ])

  expect choice.winner is some(winner) and "{winner.origin}" == "shop/3"
  expect choice.reason == :tie_breaker(:most_votes)
  expect choice.supporters.map(supporter => "{supporter.origin}") == ["web/1"]
  expect choice.runners_up.map(other => ("{other.candidate.origin}", other.reason)) == [
    ("shop/2", :tie_breaker(:most_votes)),
    ("shop/1", :tie_breaker(:newest)),
    ("web/2", :strategy(:most_trusted)),
  ]
}

test "the reason is about the best rival, and not a record that agrees" {
  choice = choose_name([
    named("crm/1", "Ann", on: "2026-01-02"),
    named("crm/2", "Ann", on: "2026-01-01"),
    named("web/1", "Bea", on: "2026-01-03"),
  ])
  expect choice.reason == :strategy(:most_trusted)
}

test "a tie is admitted" {
  choice = choose_name([
    named("shop/1", "Ann", on: "2026-01-01"),
    named("billing/2", "Bea", on: "2026-01-01"),
  ])
  expect choice.reason == :tie and choice.winner?.origin.source == "billing"
}

test "a record that's passed twice is listed once" {
  records = [named("crm/1", "Ann", on: "2026-01-01"), named("web/1", "Bea", on: "2026-01-01")]
  expect choose_name(records[..] + records) == choose_name(records)
}

test "a tie compares ids as text" {
  choice = choose_name([named("web/9", "Ada"), named("web/10", "Bea")])
  expect choice.winner?.values.get("name") == "Bea" and choice.reason == :tie
}

test "a source that's preferred twice keeps its earlier place" {
  rule = Rule { ..Rule.field("name", :most_trusted), preferred_sources: ["web", "billing", "web"] }
  records = [named("crm/1", "Ann"), named("billing/1", "Bea"), named("web/1", "Cat")]
  choice = merge_by(rule, records).choices[0]
  expect choice.winner is some(winner) and "{winner.origin}" == "web/1"
  expect choice.runners_up.map(other => ("{other.candidate.origin}", other.reason))
    == [("billing/1", :strategy(:most_trusted)), ("crm/1", :strategy(:most_trusted))]
}
