// Runs merges that are far larger than usual, each in a different way. A step that took time in the
// square of the records, or of the fields, would make one of them far slower.
import json
import survivor { Merged, Pins, Policy, Record, RecordId, Rule, merge }

data WrongResult { case: Text }

fn check<E>(case: Str, is_right: fn() -> Bool fails E) {
  start = Clock.monotonic()
  if not is_right() { fail WrongResult { case } }
  Console.print("{case}: {Clock.monotonic() - start}")
}

// Each record has its own source. Half of them agree, and the rest are all different.
fn many_records(count: Size) -> Bool {
  sources = List.filled_by(count, n => "source {n}")
  records = List.filled_by(count, n => Record {
    source: sources[n],
    id: "1",
    values: Map.of_pairs([("name", if n % 2 == 0 { "Ann" } else { "name {n}" })]),
  })

  choice = merge(Policy.new([sources], [Rule.field("name", :most_votes)]), records).choices[0]
  choice.winner?.votes == count / 2 and choice.runners_up.size == count / 2
}

// One source has dated records, out of order. They all have the given id, or else each has its own.
fn many_dates(count: Size, id: Str?) -> Bool {
  records = List.filled_by(count, n => Record {
    source: "crm",
    id: if id is some(same) { same } else { "{n}" },
    updated: Moment.epoch() + 1s * (n * 7_919 % count),
    values: Map.of_pairs([("name", "name {n}")]),
  })

  choice = merge(Policy.new([["crm"]], [Rule.field("name", :newest)]), records).choices[0]
  losers = if id == "1" { choice.rejected.size } else { choice.runners_up.size }
  choice.winner?.origin.updated == Moment.epoch() + 1s * (count - 1) and losers == count - 1
}

// Each record has its own source, shelf life and field date. A third of them are stale, a third are
// fresh and a third are in the future.
fn many_shelf_lives(third: Size) -> Bool {
  sources = List.filled_by(3 * third, n => "source {n}")
  records = List.filled_by(sources.size, n => Record {
    source: sources[n],
    id: "1",
    updated: Moment.epoch(),
    values: Map.of_pairs([("name", "name {n}")]),
    field_dates: Map.of_pairs([("name", Moment.epoch() + 1s * (n + 1))]),
  })

  source_shelf_lives = Map.of(sources, source => (copy source, 1s * (third - 1)))
  rule = Rule { ..Rule.field("name", :newest), source_shelf_lives }
  policy = Policy.new([sources], [rule], as_of: Moment.epoch() + 2s * third)
  choice = merge(policy, records).choices[0]
  choice.winner?.date == policy.as_of
    and choice.runners_up.size == third - 1
    and choice.rejected.count(rejection => rejection.fault == :stale) == third
    and choice.rejected.count(rejection => rejection.fault == :in_the_future) == third
}

// The records differ only in a field's date, and they're all stale.
fn many_confirmations(count: Size) -> Bool {
  records = List.filled_by(count, n => Record {
    source: "crm",
    id: "1",
    values: Map.of_pairs([("name", "Ann")]),
    field_dates: Map.of_pairs([("name", Moment.epoch() + 1s * (n * 7_919 % count))]),
  })

  rule = Rule { ..Rule.field("name", :newest), shelf_life: 0s }
  policy = Policy.new([["crm"]], [rule], as_of: Moment.epoch() + 1s * count)
  choice = merge(policy, records).choices[0]
  choice.is_stale and choice.winner?.votes == 1 and choice.supporters.size == count - 1
}

// The records differ only in the date of an ignored field, which puts them all in the future.
fn many_future_fields(count: Size) -> Bool {
  records = List.filled_by(count, n => Record {
    source: "crm",
    id: "1",
    values: Map.of_pairs([("name", "Ann")]),
    field_dates: Map.of_pairs([("notes", Moment.epoch() + 1s * (n * 7_919 % count + 1))]),
  })

  policy = Policy.new([["crm"]], [Rule.field("name", :newest)], ["notes"], Moment.epoch())
  rejected = merge(policy, records).choices[0].rejected
  rejected.size == count and rejected.last()?.future_field?.date == Moment.epoch() + 1s * count
}

// One record has a rule for each of its fields, and dates them all in the future.
fn many_fields_in_the_future(count: Size) -> Bool {
  fields = List.filled_by(count, n => "field {n}")
  record = Record {
    source: "crm",
    id: "1",
    values: Map.of(fields, field => (copy field, "Ann")),
    field_dates: Map.of(fields, field => (copy field, Moment.epoch() + 1s)),
  }

  rules = fields.map(field => Rule.field(field, :newest))
  merged = merge(Policy.new([["crm"]], rules, as_of: Moment.epoch()), [record])
  merged.choices.all(choice => choice.rejected[0].future_field?.field == "field 0")
}

// Each value is two words with filler between them, and only one has a longer word.
fn many_lengths(count: Size) -> Bool {
  records = List.filled_by(count, n => {
    filler = "\u{ad} ".repeat(n % 9)
    surname = if n == 7 { "Okafor" } else { "O" }
    Record { source: "crm", id: "{n}", values: Map.of_pairs([("name", "Ada {filler}{surname}")]) }
  })

  choice = merge(Policy.new([["crm"]], [Rule.field("name", :longest)]), records).choices[0]
  choice.winner?.origin.id == "7" and choice.reason == :strategy(:longest)
}

// The pin names one of many records, or a record whose many versions are all current.
fn many_with_a_pin(count: Size, is_one_record: Bool) -> Bool {
  records = List.filled_by(count, n => Record {
    source: "crm",
    id: if is_one_record { "1" } else { "{n}" },
    values: Map.of_pairs([("name", "name {n * 7_919 % count}")]),
  })

  pins: Pins = Map.of_pairs([("name", RecordId { source: "crm", id: "1" })])
  choice = merge(Policy.new([["crm"]], [Rule.field("name", :newest)]), records, pins).choices[0]
  choice.winner?.origin.id == "1"
    and choice.reason == (if is_one_record { :tie } else { :pin })
    and choice.runners_up.size == count - 1
    and choice.unmet_pins.is_empty()
}

fn many_fields(count: Size, is_one_group: Bool, is_pinned: Bool = false) -> Bool {
  fields = List.filled_by(count, n => "field {n}")
  rules: List<Rule> = if is_one_group {
    [Rule.group(fields, :most_trusted)]
  } else {
    fields.map(field => Rule.field(field, :most_trusted))
  }

  records = ["web", "crm"].map(source => Record {
    source,
    id: "1",
    values: Map.of(fields, field => (copy field, "{source} {field}")),
  })

  pinned_fields = fields.filter(_ => is_pinned)
  pins = Map.of(pinned_fields, field => (copy field, RecordId { source: "web", id: "1" }))
  merged = merge(Policy.new([["crm"], ["web"]], rules), records, pins)
  merged.values == records[if is_pinned { 0 } else { 1 }].values and merged.explain().size > count
}

// A result with many runners-up, or with many fields, is saved and read back.
fn many_saved(record_count: Size, field_count: Size) -> Bool {
  fields = List.filled_by(field_count, n => "field {n}")
  records = List.filled_by(record_count, n => Record {
    source: "web",
    id: "",
    updated: Moment.epoch() + 1us * n,
    values: Map.of(fields, field => (copy field, "Ada\u{200b}{n}")),
  })

  merged = merge(Policy.new([["web"]], [Rule.group(fields, :newest)]), records)
  json.try_decode<Merged>(json.encode(merged)) is some(loaded)
    and loaded == merged
    and loaded.explain() == merged.explain()
}

// This is the usual job: a few duplicates at a time, under one policy.
fn many_merges(count: Size) -> Bool {
  fields = List.filled_by(10, n => "field {n}")
  sources: List<Text> = ["crm", "billing", "shop", "web"]
  policy = Policy.new([sources], fields.map(field => Rule.field(field, :most_votes)))
  for n in 0..count {
    records = sources.map(source => Record {
      source,
      id: "{n}",
      values: Map.of(fields, field => (copy field, if source == "crm" { "old" } else { "{n}" })),
    })

    if merge(policy, records).values.get("field 9") != "{n}" { return false }
  }

  true
}

fn main() {
  check("200,000 records", () => many_records(200_000))
  check("200,000 ids", () => many_dates(200_000, id: none))
  check("200,000 versions", () => many_dates(200_000, id: "1"))
  check("200,000 blank ids", () => many_dates(200_000, id: ""))
  check("210,000 shelf lives", () => many_shelf_lives(70_000))
  check("200,000 field dates", () => many_confirmations(200_000))
  check("200,000 future dates", () => many_future_fields(200_000))
  check("100,000 future fields", () => many_fields_in_the_future(100_000))
  check("200,000 lengths", () => many_lengths(200_000))
  check("100,000 rules", () => many_fields(100_000, is_one_group: false))
  check("a group of 100,000 fields", () => many_fields(100_000, is_one_group: true))
  check("200,000 ids and a pin", () => many_with_a_pin(200_000, is_one_record: false))
  check("200,000 pinned versions", () => many_with_a_pin(200_000, is_one_record: true))
  check("100,000 pinned rules", () => many_fields(100_000, is_one_group: false, is_pinned: true))
  check("100,000 pins in a group", () => many_fields(100_000, is_one_group: true, is_pinned: true))
  check("200,000 records saved", () => many_saved(record_count: 200_000, field_count: 1))
  check("100,000 fields saved", () => many_saved(record_count: 2, field_count: 100_000))
  check("10,000 merges", () => many_merges(10_000))
}
