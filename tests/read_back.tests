// Reads a report as a person would, and expects to learn just what the choice says. The names and
// values are made from the report's own punctuation.
import json
import survivor { Choice, Fault, Field, Origin, Pins, Policy, Record, RecordId, Rule, merge }

table Piece | text: Str {
  word      | "a"
  slash     | "/"
  comma     | ","
  colon     | ":"
  space     | " "
  gap       | "-"
  quote     | `"`
  backslash | `\`
  bracket   | "("
  separator | "\u{2028}"
  junk      | "?"
}

type Pieces = List<Piece> where it.size <= 3

data Row {
  source: Pieces,
  id: Pieces,
  updated: Moment?,
  confirmed: Moment?,
  first: Pieces,
  second: Pieces,
}

fn text_of(pieces: Pieces) -> Text { pieces.map(piece => piece.text).join("") }

fn has_no_question_mark(value: Str) -> Bool { not value.contains("?") }

// The part of a report that hasn't been read yet.
type Reader { rest: Text }

fn Reader.skip_if(edit self, expected: Str) -> Bool {
  @rest = @rest.strip_prefix(expected) else return false
  true
}

fn Reader.skip(edit self, expected: Str) { expect @skip_if(expected) }

fn Reader.next(edit self, size: Int) -> Text {
  text = copy @rest[..size]
  @rest = @rest[size..]
  text
}

fn Reader.quoted(edit self) -> Text {
  var end = 1
  while @rest[end] != '"' {
    end += if @rest[end] == '\\' { 2 } else { 1 }
  }

  json.unquote(@next(end + 1)) else panic("not a JSON string")
}

// A name without quotes ends at the first punctuation, and can't be empty.
fn Reader.name(edit self) -> Text {
  if @rest.starts_with(`"`) { return @quoted() }
  name = @next(@rest.find_in(ascii_set("/,: (\n")) else @rest.size)
  expect name != ""
  name
}

fn Reader.date(edit self) -> Text { @next(@rest.find_in(ascii_set(", \n")) else @rest.size) }

fn Reader.expect_record(
  edit self,
  choice: Choice,
  values: Map<Text, Text>,
  origin: Origin,
  date: Moment?,
) {
  for at, field in choice.fields {
    if at > 0 { @skip(", ") }
    value: Text? = if @skip_if("-") { none } else { @quoted() }
    expect value == values.get(field)
  }

  @skip(" from ")
  expect @name() == origin.source
  @skip("/")
  id = @name()
  updated: Text? = if @skip_if(" at ") { @date() } else { none }
  expect id == origin.id and updated == origin.updated.map(moment => "{moment}")
  confirmed: Text? = if @skip_if(", confirmed ") { @date() } else { none }
  expect confirmed != updated or confirmed is none
  expect (confirmed else updated) == date.map(moment => "{moment}")
}

fn Reader.fault(edit self) -> Fault {
  if @skip_if(" (superseded)") { return :superseded }
  if @skip_if(" (in the future)") { return :in_the_future }
  if @skip_if(" (stale)") { return :stale }
  @skip(" (")
  field = @name()
  if @skip_if(" is invalid)") { return :invalid(field) }
  @skip(" is missing)")
  :missing(field)
}

fn Reader.expect_votes(edit self, votes: Int) {
  @skip(if votes == 1 { ", 1 vote" } else { ", {votes} votes" })
}

fn Reader.expect_choice(edit self, choice: Choice) {
  for at, field in choice.fields {
    if at > 0 { @skip(", ") }
    expect @name() == field
  }

  @skip(": {choice.reason}")
  expect @skip_if(" (stale)") == choice.is_stale
  if choice.winner is some(winner) {
    @skip("\n  chosen     ")
    @expect_record(choice, winner.values, winner.origin, winner.date)
    @expect_votes(winner.votes)
  }

  for supporter in choice.supporters {
    @skip("\n  agrees     ")
    @expect_record(choice, supporter.values, supporter.origin, supporter.date)
  }

  for loser in choice.runners_up {
    @skip("\n  runner-up  ")
    @expect_record(choice, loser.candidate.values, loser.candidate.origin, loser.candidate.date)
    @expect_votes(loser.candidate.votes)
    @skip(" ({loser.reason})")
  }

  for rejection in choice.rejected {
    @skip("\n  rejected   ")
    @expect_record(choice, rejection.values, rejection.origin, rejection.date)
    if rejection.future_field is some(latest) {
      @skip(" (in the future: ")
      expect rejection.fault == :in_the_future and @name() == latest.field
      @skip(" confirmed {latest.date})")
    } else {
      expect @fault() == rejection.fault
    }
  }

  for pin in choice.unmet_pins {
    @skip("\n  unmet pin  ")
    expect @name() == pin.field
    @skip(" to ")
    expect @name() == pin.record.source
    @skip("/")
    expect @name() == pin.record.id
  }
}

test "a report reads back as its choice, and leaves nothing out" (
  name: Pieces,
  as_of: Moment?,
  shelf_life: Duration?,
  rows: List<Row>,
  pinned_id: Pieces?,
) {
  first = Field { name: text_of(name), is_required: true, is_valid: has_no_question_mark }
  rule = Rule {
    fields: [first, Field { name: "second" }],
    strategy: :most_votes,
    shelf_life: if as_of is none { none } else { shelf_life?.abs() },
  }

  records = rows.map(row => Record {
    source: text_of(row.source),
    id: text_of(row.id),
    updated: row.updated,
    values: Map.of_pairs([(copy first.name, text_of(row.first)), ("second", text_of(row.second))]),
    field_dates: if row.confirmed is some(date) {
      Map.of_pairs([(copy first.name, date)])
    } else {
      Map()
    },
  })

  sources = Set.of(records.map(record => record.source)).keys()
  var pins = Pins()
  if pinned_id is some(id) and sources is [source, ..] {
    pins[first.name] = RecordId { source, id: text_of(id) }
  }

  merged = merge(Policy.new([sources], [rule], as_of: as_of), records, pins)
  var reader = Reader { rest: merged.explain() }
  reader.expect_choice(merged.choices[0])
  expect reader.rest == ""
}
