// Saves results as JSON in a type of the caller's own, and reads them back.
import json { Json }
import survivor { Choice, Merged, Origin, Rule }
import ./helpers { merge_by, midnight, record }

data Audit is Json { origin: Origin, choice: Choice, merged: Merged }

test "an origin is saved by its parts, and to the microsecond" {
  origin = Origin { source: "a/b", id: "1", updated: midnight("2026-01-01") + 1us }
  merged = merge_by(Rule.field("name", :most_trusted), [record("crm/1", [("name", "Ada")])])
  audit = Audit { origin, choice: merged.choices[0], merged }
  saved = json.encode(audit)
  expect saved.contains(`{"source":"a/b","id":"1","updated":"2026-01-01T00:00:00.000001Z"}`)
  expect json.decode<Audit>(saved) == audit
}
