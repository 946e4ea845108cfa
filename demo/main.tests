import system { FakeLog, FakeStdout }

test "the demo prints the best record and how it was reached" {
  var stdout = FakeStdout.new()
  code = with Console = edit stdout, Log = FakeLog.new() { main() }
  expect code == 0
  expect stdout.out.utf8_lossy().lines() == [
    "name = Ada Okafor",
    "email = ada@new.example",
    "street = 8 Abbey Walk",
    "city = York",
    "",
    "name: decided by most_votes",
    `  chosen     "Ada Okafor" from billing/9 at 2026-05-12T00:00:00.000Z, 2 votes`,
    `  agrees     "ada okafor" from shop/377 at 2026-04-02T00:00:00.000Z`,
    `  agrees     "ADA OKAFOR" from shop/204 at 2025-01-20T00:00:00.000Z`,
    `  runner-up  "A. Okafor" from crm/17 at 2024-03-01T00:00:00.000Z, 1 vote (decided by most_votes)`,
    "email: decided by newest",
    `  chosen     "ada@new.example" from billing/9 at 2026-05-12T00:00:00.000Z, 1 vote`,
    `  runner-up  "ada@old.example" from crm/17 at 2024-03-01T00:00:00.000Z, 1 vote (decided by newest)`,
    `  rejected   "none" from shop/377 at 2026-04-02T00:00:00.000Z (email is invalid)`,
    "street, flat, city: tie broken by newest",
    `  chosen     "8 Abbey Walk", -, "York" from shop/377 at 2026-04-02T00:00:00.000Z, 1 vote`,
    `  runner-up  "31 Park Road", -, "Hull" from shop/204 at 2025-01-20T00:00:00.000Z, 1 vote (tie broken by newest)`,
    `  runner-up  "4 Mill Lane", "2B", "Leeds" from crm/17 at 2024-03-01T00:00:00.000Z, 1 vote (decided by most_trusted)`,
    `  rejected   -, -, "York" from billing/9 at 2026-05-12T00:00:00.000Z (street is missing)`,
    "phone: no valid candidates",
  ]
}
