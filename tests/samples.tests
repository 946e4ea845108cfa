// Records and merges that are tested twice: for what they decide, and for how they're saved.
import survivor { Merged, Policy, Record, Rule, merge }
import ./helpers { confirming, merge_as_of, merge_by, midnight, record, updated_on }

// Merges two web forms that have the same id. The earlier has a phone, and the later a name.
pub fn merge_forms(id: Str) -> Merged {
  merge_as_of(none, ["name", "phone"].map(field => Rule.field(field, :most_trusted)), [
    updated_on("web/{id}", "2026-06-01", [("phone", "111")]),
    updated_on("web/{id}", "2026-07-01", [("name", "Ada")]),
  ])
}

// Returns four web forms that have no id and agree, and two records that disagree with them.
pub fn forms_and_rivals() -> List<Record> {
  days = ["2026-01-01", "2026-02-01", "2026-03-01", "2026-03-01"]
  days.map(day => updated_on("web/", day, [("phone", "111")]))
    + ["crm/1", "billing/1"].map(name => record(name, [("phone", "222")]))
}

pub fn longest_name(from_crm: Text, from_web: Text) -> Merged {
  records = [record("crm/1", [("name", from_crm)]), record("web/1", [("name", from_web)])]
  merge_by(Rule.field("name", :longest), records)
}

pub fn merge_in_2025(records: [Record]) -> Merged {
  rules = ["name", "phone"].map(field => Rule.field(field, :most_trusted))
  merge(Policy.new([["crm"]], rules, ["notes", "old (fax)"], midnight("2025-01-01")), records)
}

// Returns a record with a name and a phone, and with its own dates for some fields.
pub fn ada(day: Str, field_days: [(Text, Text)]) -> Record {
  confirming(updated_on("crm/1", day, [("name", "Ada"), ("phone", "111")]), field_days)
}

// Returns a record of 2020 that has only a name, and gives a date to one field.
pub fn name_dating(field: Text, day: Text) -> Record {
  confirming(updated_on("crm/1", "2020-01-01", [("name", "Ada")]), [(field, day)])
}

// Merges three names that each have a blank character.
pub fn merge_lookalikes() -> Merged {
  merge_by(Rule.field("name", :most_trusted), [
    record("crm/1", [("name", "Ada\u{200b}")]),
    record("billing/1", [("name", "Ada\u{a0}O")]),
    record("web/1", [("name", "Ada O\u{e0041}")]),
  ])
}
