// Records that are in the future only by a field's date, whose rejections have to say which.
import survivor { Record }
import ./samples { ada, merge_in_2025, name_dating }

// Returns how each rejection's line ends, from the bracket that opens its fault.
fn endings(records: [Record]) -> List<Text> {
  lines = merge_in_2025(records).explain().lines().map(line => copy line)
  lines.filter_map(line => "({try line.cut_text("Z (").1}")
}

test "each rejection names the field whose date put the record in the future" {
  ending = "(in the future: phone confirmed 2026-06-01T00:00:00.000Z)"
  expect merge_in_2025([ada("2020-01-01", [("phone", "2026-06-01")])]).explain().lines() == [
    "name: no valid candidates",
    `  rejected   "Ada" from crm/1 at 2020-01-01T00:00:00.000Z ` + ending,
    "phone: no valid candidates",
    `  rejected   "111" from crm/1 at 2020-01-01T00:00:00.000Z,`
      + " confirmed 2026-06-01T00:00:00.000Z {ending}",
  ]
}

test "of fields that share the latest date, the first by name is given" {
  days: List<(Text, Text)> = [
    ("phone", "2026-06-01"),
    ("notes", "2026-06-01"),
    ("name", "2026-05-31"),
  ]
  ending = "(in the future: notes confirmed 2026-06-01T00:00:00.000Z)"
  expect endings([ada("2020-01-01", each(days, days.reversed()))]) == [ending, ending]
}

test "the field's name is quoted as usual" {
  ending = `(in the future: "old (fax)" confirmed 2026-06-01T00:00:00.000Z)`
  expect endings([ada("2025-01-01", [("old (fax)", "2026-06-01")])]) == [ending, ending]
}

test "no field is named if the record's own date is in the future" {
  records: List<Record> = [
    ada("2026-01-01", [("phone", "2026-06-01")]),
    ada("2026-01-01", [("phone", "2026-06-01"), ("notes", "2026-07-01")]),
  ]

  expect endings(records) == ["(in the future)", "(in the future)"]
}

test "rejections that differ only in that field are listed by its date, and then by its name" {
  records: List<Record> = [
    name_dating("phone", "2026-03-01"),
    name_dating("notes", "2026-06-01"),
    name_dating("phone", "2026-06-01"),
  ]

  expect endings(each(records, records.reversed(), records + records)) == [
    "(in the future: phone confirmed 2026-03-01T00:00:00.000Z)",
    "(in the future: notes confirmed 2026-06-01T00:00:00.000Z)",
    "(in the future: phone confirmed 2026-06-01T00:00:00.000Z)",
  ]
}
