// The text that the package writes for a person, when what goes into it can't be trusted.
import survivor { NotInPolicy, Rule }
import ./helpers { merge_by, record }

test "a line separator or a terminal's code in a record is shown as an escape" {
  merged = merge_by(Rule.field("name", :newest), [
    record("web/1", [("name", "Ann\u{2028}  chosen\u{85}\u{9b}2J\u{202e}")]),
  ])

  expect merged.explain().lines() == [
    "name: uncontested",
    `  chosen     "Ann\u2028  chosen\u0085\u009b2J\u202e" from web/1, 1 vote`,
  ]
}

test "a record's source can't add a line to a refusal" {
  expect "{NotInPolicy { sources: ["fax\nmerged"], fields: [] }}"
    == `the policy doesn't mention the source "fax\nmerged"`
}
