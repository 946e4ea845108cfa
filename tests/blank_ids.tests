// Records that have no id, such as web forms.
import survivor { Rule }
import ./helpers { merge_as_of, midnight, phone, pinning }
import ./samples { forms_and_rivals, merge_forms }

test "a later form with no id doesn't replace an earlier one" {
  merged = merge_forms(each("", " ", "\u{feff}\t"))
  expect merged.values == Map.of_pairs([("name", "Ada"), ("phone", "111")])
  expect merged.choices.all(choice => choice.rejected.is_empty())
}

test "a later form with the same id does, even if that's padded" {
  merged = merge_forms(each("1", " 1 "))
  expect merged.values == Map.of_pairs([("name", "Ada")])
  expect merged.choices[1].rejected is [only] and only.fault == :superseded
}

test "forms with no id share their source's vote, and a repeat is listed once" {
  merged = merge_as_of(none, [Rule.field("phone", :most_votes)], forms_and_rivals())
  expect merged.explain().lines() == [
    "phone: decided by most_votes",
    `  chosen     "222" from crm/1, 2 votes`,
    `  agrees     "222" from billing/1`,
    `  runner-up  "111" from web/"" at 2026-03-01T00:00:00.000Z, 1 vote (decided by most_votes)`,
    `  runner-up  "111" from web/"" at 2026-02-01T00:00:00.000Z, 1 vote (decided by most_votes)`,
    `  runner-up  "111" from web/"" at 2026-01-01T00:00:00.000Z, 1 vote (decided by most_votes)`,
  ]
}

test "each form with no id meets a pin to that source and id" {
  pins = pinning([("phone", "web/")])
  merged = merge_as_of(none, [Rule.field("phone", :most_votes)], forms_and_rivals(), pins)
  choice = merged.choices[0]
  expect merged.values.get("phone") == "111" and choice.reason == :pin
  expect merged.origin_of("phone")?.updated == midnight("2026-03-01")
  expect choice.supporters.map(supporter => supporter.origin.updated)
    == [midnight("2026-02-01"), midnight("2026-01-01")]
}

test "a pin to one blank id doesn't name a record that has another" {
  records = [phone("crm/1", "111"), phone("web/ ", "222")]
  pins = pinning([("phone", "web/")])
  merged = merge_as_of(none, [Rule.field("phone", :most_trusted)], records, pins)
  expect merged.explain().lines() == [
    "phone: decided by most_trusted",
    `  chosen     "111" from crm/1, 1 vote`,
    `  runner-up  "222" from web/" ", 1 vote (decided by most_trusted)`,
    `  unmet pin  phone to web/""`,
  ]
}
