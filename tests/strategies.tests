import survivor { Record, Rule, Strategy }
import ./helpers { merge_by, origin_name, record, updated_on }

fn winner(rule: Rule, records: [Record]) -> Text? { origin_name(merge_by(rule, records), "street") }

fn address(strategy: Strategy) -> Rule { Rule.group(["street", "city"], strategy) }

test "each strategy picks its own winner" {
  records = [
    updated_on("crm/1", "2026-02-01", [("street", "1 Elm")]),
    updated_on("web/1", "2026-03-01", [("street", "2 Elm")]),
    updated_on("web/2", "2026-01-01", [("street", "3 Elm")]),
    updated_on("web/3", "2026-02-01", [("street", "4 Elm"), ("city", "Ely")]),
    updated_on("web/4", "2026-02-01", [("street", "5 Elmwood Avenue")]),
  ]

  expect winner(address(:most_trusted), records) == "crm/1"
  expect winner(address(:newest), records) == "web/1"
  expect winner(address(:oldest), records) == "web/2"
  expect winner(address(:most_complete), records) == "web/3"
  expect winner(address(:longest), records) == "web/4"
}

test "a record with no date is neither the newest nor the oldest" {
  // These are near the earliest and the latest dates that there are.
  updated = Moment.epoch() + 24h * each(-6_000_000, 0, 6_000_000)
  records = [
    record("crm/1", [("street", "1 Elm")]),
    Record { ..record("web/1", [("street", "2 Elm")]), updated },
  ]

  expect winner(address(each(:newest, :oldest)), records) == "web/1"
}

test "tie-breakers are tried in order, and only on those that are still level" {
  records = [
    updated_on("crm/1", "2026-04-01", [("street", "1 Elm")]),
    updated_on("shop/1", "2026-02-01", [("street", "2 Elm"), ("city", "Ely")]),
    updated_on("billing/1", "2026-01-01", [("street", "3 Elm"), ("city", "Ely")]),
    updated_on("web/1", "2026-03-01", [("street", "4 Elm"), ("city", "Ely")]),
  ]

  rule = address(:most_complete)
  expect winner(rule, records) == "shop/1"
  expect winner(Rule { ..rule, tie_breakers: [:newest, :most_trusted] }, records) == "web/1"
  expect winner(Rule { ..rule, tie_breakers: [] }, records) == "billing/1"
}

test "a rule's preferred sources come first, and the rest keep their ranks" {
  rule = Rule { ..address(:most_trusted), preferred_sources: ["web", "shop"] }
  records = ["web/1", "shop/1", "crm/1", "billing/1"].map(name => record(name, [("street", name)]))
  first = each(0..4)
  expect winner(rule, records[first..]) == "{records[first].origin()}"
}
