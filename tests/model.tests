// Compares whole merges with a slow model, which calls none of the package's code. The world is
// small, so that generated records often agree, tie and share an id.
import random
import survivor { Candidate, Choice, Fault, Field, FieldDate, Origin, Pin, Pins, Policy, Reason }
import survivor { Record, RecordId, Rejection, Rule, RunnerUp, Strategy, merge }
import ./helpers { is_not_junk, lower, merge_as_of, should_be_blank, without_filler }

table Source | tier: Int {
  crm        | 0
  billing    | 1
  shop       | 1
  web        | 2
}

table Id | text: Str {
  first  | "1"
  second | "2"
  empty  | ""
  unseen | " \u{200b}"
}

table Cell | text: Str {
  absent   | ""
  blank    | " "
  unseen   | "\u{200e}\u{0}"
  elm      | "elm"
  loud_elm | "ELM"
  oak      | "oak"
  padded   | " oak  "
  marked   | "\u{200e}oak\u{ad}"
  stuffed  | "o\u{ad}a\u{200b}\u{0}k"
  spread   | "o\u{ad}\t\u{a0}\u{ad}k"
  willow   | "willow"
  junk     | "?"
}

type Day = Int where -1 <= it <= 1
data Row { source: Source, id: Id, day: Day?, cells: [Cell; 3], field_days: [Day?; 3] }

// The model's time grows with the fourth power of the number of rows.
type Rows = List<Row> where it.size <= 12
type TieBreakers = List<Strategy> where it.size <= 6

type Days = Int where 0 <= it <= 2

data Setup {
  strategy: Strategy,
  tie_breakers: TieBreakers,
  preferred: List<Source>,
  requires_first_field: Bool,
  shelf_life: Days?,
  source_shelf_lives: List<(Source, Days)>,
}

// A pin either names the record of one of the rows, which is likely to be met, or any record.
type Target = row(u8) | record(Source, Id)
type Targets = [Target?; 3]

const field_names: List<Text> = ["street", "city", "name"]

fn rule_for(setup: Setup, names: [Text], as_of: Moment?) -> Rule {
  rule = Rule {
    fields: names.map(name => Field {
      name,
      is_required: setup.requires_first_field and name == names[0],
      is_valid: is_not_junk,
      key: lower,
    }),
    strategy: setup.strategy,
    tie_breakers: setup.tie_breakers,
    preferred_sources: setup.preferred.map(source => "{source.name}"),
  }

  // A policy can only have shelf lives if it has an as-of time.
  if as_of is none { return rule }
  own = setup.source_shelf_lives.map(((source, days)) => ("{source.name}", 24h * days))
  Rule {
    ..rule,
    shelf_life: setup.shelf_life.map(days => 24h * days),
    source_shelf_lives: Map.of_pairs(own),
  }
}

fn rules_for(address: Setup, name: Setup, as_of: Moment?) -> List<Rule> {
  [rule_for(address, field_names[..2], as_of), rule_for(name, field_names[2..], as_of)]
}

fn moment(day: Day) -> Moment { Moment.from_seconds(day * 86_400) }

fn record_for(row: Row) -> Record {
  var values = Map<Text, Text>(), field_dates = Map<Text, Moment>()
  for at, cell in row.cells {
    if cell != :absent { values[field_names[at]] = cell.text }
    if row.field_days[at] is some(day) { field_dates[field_names[at]] = moment(day) }
  }

  Record {
    source: row.source.name,
    id: row.id.text,
    updated: row.day.map(day => moment(day)),
    values,
    field_dates,
  }
}

fn pins_to(targets: Targets, rows: [Row]) -> Pins {
  var pins = Pins()
  for at, target in targets {
    (source, id) = match target {
      some(:row(n)) if not rows.is_empty() => (rows[n % rows.size].source, rows[n % rows.size].id)
      some(:record(source, id)) => (source, id)
      else => continue
    }

    pins[field_names[at]] = RecordId { source: source.name, id: id.text }
  }

  pins
}

// The model.

// What one record has for one rule.
data Part {
  origin: Origin,
  values: Map<Text, Text>,
  date: Moment?,
  fault: Fault?,
  future_field: FieldDate?,
  pinned_fields: List<Text>,
}

fn part_of(record: Record, rule: Rule, records: [Record], as_of: Moment?, pins: Pins) -> Part? {
  var values = copy record.values
  values.retain((name, value) => {
    rule.fields.any(field => field.name == name) and not should_be_blank(value)
  })

  dates = values.map((field, _) => record.field_dates.get(field) else record.updated)
  Part {
    origin: Origin { source: record.source, id: record.id, updated: record.updated },
    values,
    date: (try dates.min_by(date => seconds(date))),
    fault: fault_of(record, records, as_of) else fault_in(rule, values),
    future_field: future_field_of(record, as_of),
    pinned_fields: values.keys()
      .filter(field => pins.get(field) == RecordId { source: record.source, id: record.id }),
  }
}

fn model_choice(rule: Rule, records: [Record], as_of: Moment?, pins: Pins) -> Choice {
  fields = rule.fields.map(field => field.name)
  var parts = List<Part>()
  for record in records {
    if part_of(record, rule, records, as_of, pins) is some(part) { parts.push_unique(part) }
  }

  // This is the order of last resort.
  parts.sort_by(
    part => (
      copy part.origin.source,
      copy part.origin.id,
      seconds(part.origin.updated),
      fields.map(field => part.values.get(field) else ""),
      seconds(part.date),
      part.fault == :in_the_future,
      seconds(part.future_field?.date),
      copy (part.future_field?.field else ""),
    )
  )

  has_fresh = parts.any(part => part.fault is none and not is_stale(part, rule, as_of))
  for edit part in parts {
    if has_fresh and part.fault is none and is_stale(part, rule, as_of) { part.fault = :stale }
  }

  competing = parts.filter(part => part.fault is none)
  rejected = parts.filter_map(part => Rejection {
    origin: part.origin,
    values: part.values,
    date: part.date,
    fault: try part.fault,
    future_field: part.future_field,
  })

  var left = copy competing, ranked = List<Part>()
  while left.find_where(a => not left.any(b => why_beats(rule, competing, b, a) is not none))
      is some(at) {
    ranked.push(left.remove(at))
  }

  var supporters = List<Candidate>(), runners_up = List<RunnerUp>(), winner: Candidate? = none
  for part in ranked {
    candidate = Candidate {
      origin: part.origin,
      values: part.values,
      date: part.date,
      votes: votes(competing, part),
    }

    if winner is none {
      winner = candidate
    } else if agree(part, ranked[0]) {
      supporters.push(candidate)
    } else {
      reason = why_beats(rule, competing, ranked[0], part) else :tie
      runners_up.push(RunnerUp { candidate, reason })
    }
  }

  var reason: Reason = if competing.is_empty() { :no_candidates } else { :uncontested }
  if runners_up is [closest, ..] { reason = closest.reason }
  var unmet_pins = List<Pin>()
  for field in fields {
    if ranked is [best, ..] and best.pinned_fields.has(field) { continue }
    if pins.get(field) is some(record) { unmet_pins.push(Pin { field, record }) }
  }

  Choice {
    fields,
    winner,
    reason,
    supporters,
    runners_up,
    rejected,
    is_stale: not competing.is_empty() and not has_fresh,
    unmet_pins,
  }
}

fn is_stale(part: Part, rule: Rule, as_of: Moment?) -> Bool {
  var shelf_life = rule.shelf_life
  for source, own in rule.source_shelf_lives {
    if source == part.origin.source { shelf_life = own }
  }

  shelf_life is some(life)
    and (part.date is none or seconds(part.date) + life.seconds() < seconds(as_of))
}

fn fault_of(record: Record, records: [Record], as_of: Moment?) -> Fault? {
  if is_in_the_future(record, as_of) { return :in_the_future }
  if is_superseded(record, records, as_of) { :superseded } else { none }
}

fn is_in_the_future(record: Record, as_of: Moment?) -> Bool {
  dates = record.field_dates.values().map(date => date.seconds()) + [seconds(record.updated)]
  as_of is not none and dates.any(date => date > seconds(as_of))
}

fn future_field_of(record: Record, as_of: Moment?) -> FieldDate? {
  if not is_in_the_future(record, as_of) or seconds(record.updated) > seconds(as_of) { return none }
  date = try record.field_dates.values().max()
  fields = record.field_dates.keys().filter(field => record.field_dates[field] == date)
  FieldDate { field: fields.sorted()[0], date }
}

fn is_superseded(record: Record, records: [Record], as_of: Moment?) -> Bool {
  records.any(
    other => not is_in_the_future(other, as_of)
      and are_versions(other, record)
      and seconds(other.updated) > seconds(record.updated)
  )
}

fn are_versions(a: Record, b: Record) -> Bool {
  a.source == b.source and a.id == b.id and not should_be_blank(a.id)
}

// No date comes before any date.
fn seconds(date: Moment?) -> Int { date?.seconds() else -100_000 }

fn fault_in(rule: Rule, values: Map<Text, Text>) -> Fault? {
  for field in rule.fields {
    if values.get(field.name) == "?" { return :invalid(field.name) }
    if field.is_required and not values.has(field.name) { return :missing(field.name) }
  }

  none
}

fn agree(a: Part, b: Part) -> Bool {
  a.values.size == b.values.size
    and a.values.all((field, value) => b.values.get(field)?.lower_ascii() == value.lower_ascii())
}

fn votes(competing: [Part], part: Part) -> Size {
  Source.all.count(
    source => competing.any(other => other.origin.source == source.name and agree(other, part))
  )
}

// Returns why a beats b, or none if it doesn't.
fn why_beats(rule: Rule, competing: [Part], a: Part, b: Part) -> Reason? {
  if a.pinned_fields.size > b.pinned_fields.size { return :pin }
  if b.pinned_fields.size > a.pinned_fields.size { return none }
  if is_better(rule, rule.strategy, competing, a, b) { return :strategy(rule.strategy) }
  if is_better(rule, rule.strategy, competing, b, a) { return none }
  for step in rule.tie_breakers {
    if is_better(rule, step, competing, a, b) { return :tie_breaker(step) }
    if is_better(rule, step, competing, b, a) { return none }
  }

  none
}

fn is_better(rule: Rule, strategy: Strategy, competing: [Part], a: Part, b: Part) -> Bool {
  match strategy {
    :most_trusted => is_trusted_more(rule, a.origin.source, b.origin.source)
    :newest => a.date is some(time) and (b.date.map(other => time > other) else true)
    :oldest => a.date is some(time) and (b.date.map(other => time < other) else true)
    :most_votes => votes(competing, a) > votes(competing, b)
    :most_complete => a.values.size > b.values.size
    :longest => length(a) > length(b)
  }
}

fn is_trusted_more(rule: Rule, a: Str, b: Str) -> Bool {
  if rule.preferred_sources.first_where(source => source == a or source == b) is some(first) {
    return first != b
  }

  tier(a) < tier(b)
}

fn tier(source: Str) -> Int { Source.from_name(source)?.tier else panic("no such source") }

fn length(part: Part) -> Int {
  part.values.values().sum(value => without_filler(value).char_count())
}

test "a merge is what the model says" (
  address: Setup,
  name: Setup,
  today: Day?,
  rows: Rows,
  targets: Targets,
) {
  pins = if each(false, true) { pins_to(targets, rows) } else { Pins() }
  as_of = today.map(day => moment(day))
  rules = rules_for(address, name, as_of)
  records = rows.map(row => record_for(row))
  choices = rules.map(rule => model_choice(rule, records, as_of, pins))
  merged = merge_as_of(as_of, rules, records, pins)
  expect merged.choices == choices
  for field in field_names {
    choice = choices[if field == "name" { 1 } else { 0 }]
    winner = choice.winner
    value = winner?.values.get(field)
    expect merged.choice_for(field) == choice
    expect merged.values.get(field) == value
    expect merged.origin_of(field) == if value is none { none } else { winner?.origin }
  }
}

test "shuffling and repeating the inputs changes nothing" (
  setup: Setup,
  today: Day?,
  rows: List<Row>,
  targets: Targets,
  seed: u64,
) {
  pins = if each(false, true) { pins_to(targets, rows) } else { Pins() }
  as_of = today.map(day => moment(day))
  rules = rules_for(setup, setup, as_of)
  records = rows.map(row => record_for(row))
  var rng = random.new(seed), mixed = records + records.filter(_ => rng.below(2) == 0)
  rng.shuffle(edit mixed)
  for edit record in mixed {
    var pairs = record.values.map((field, value) => (copy field, copy value))
    rng.shuffle(edit pairs)
    record.values = Map.of_pairs(pairs)
    var dates = record.field_dates.map((field, date) => (copy field, date))
    rng.shuffle(edit dates)
    record.field_dates = Map.of_pairs(dates)
  }

  var pin_pairs = pins.map((field, record) => (copy field, copy record))
  rng.shuffle(edit pin_pairs)
  before = merge_as_of(as_of, rules, records, pins)
  after = merge_as_of(as_of, rules, mixed, Map.of_pairs(pin_pairs))
  expect after == before and after.values.keys() == before.values.keys()
}

test "leaving out records that are superseded or in the future changes only the rejections" (
  setup: Setup,
  today: Day?,
  rows: List<Row>,
  targets: Targets,
  seed: u64,
) {
  pins = if each(false, true) { pins_to(targets, rows) } else { Pins() }
  as_of = today.map(day => moment(day))
  rules = rules_for(setup, setup, as_of)
  records = rows.map(row => record_for(row))
  var rng = random.new(seed)
  fewer = records.filter(record => fault_of(record, records, as_of) is none or rng.below(3) == 0)
  before = merge_as_of(as_of, rules, records, pins)
  after = merge_as_of(as_of, rules, fewer, pins)
  expect after.values == before.values and after.values.keys() == before.values.keys()
  for at, choice in after.choices {
    expect choice == Choice { ..before.choices[at], rejected: choice.rejected }
  }
}

test "a shelf life never costs a rule its winner, and changes nothing else if all are stale" (
  setup: Setup,
  today: Day,
  rows: List<Row>,
  targets: Targets,
) {
  pins = if each(false, true) { pins_to(targets, rows) } else { Pins() }
  records = rows.map(row => record_for(row))
  with_lives = merge_as_of(moment(today), rules_for(setup, setup, moment(today)), records, pins)
  without = merge_as_of(moment(today), rules_for(setup, setup, none), records, pins)
  for at, choice in with_lives.choices {
    expect (choice.winner is none) == (without.choices[at].winner is none)
    if choice.is_stale {
      expect without.choices[at] == Choice { ..choice, is_stale: false }
    }
  }
}

test "an unmet pin has no effect on who wins, and a pin has none on another rule's choice" (
  setup: Setup,
  today: Day?,
  rows: List<Row>,
  targets: Targets,
) {
  as_of = today.map(day => moment(day))
  rules = rules_for(setup, setup, as_of)
  records = rows.map(row => record_for(row))
  pins = pins_to(targets, rows)
  before = merge_as_of(as_of, rules, records, pins)
  for field, _ in pins {
    var fewer = copy pins
    _ = fewer.swap_remove(field)
    after = merge_as_of(as_of, rules, records, fewer)
    for at, choice in before.choices {
      if not choice.fields.has(field) { expect after.choices[at] == choice }
      if choice.unmet_pins.any(pin => pin.field == field) {
        expect after.choices[at].winner == choice.winner
      }
    }
  }
}

test "copies under new ids don't change a value or its votes" (
  setup: Setup,
  today: Day?,
  rows: List<Row>,
) {
  as_of = today.map(day => moment(day))
  rules = rules_for(setup, setup, as_of)
  records = rows.map(row => record_for(row))

  // Every version is copied, since an old one would be current if it had the new id to itself.
  copies = records
    .filter(record => records.first_items(2).any(first => are_versions(first, record)))
    .flat_map(record => {
      List.filled_by(5, n => Record { ..record, id: "copy {n} of {record.id}" })
    })

  before = merge_as_of(as_of, rules, records)
  after = merge_as_of(as_of, rules, records + copies)
  expect after.values == before.values
  expect after.choices.map(choice => choice.winner) == before.choices.map(choice => choice.winner)
}

test "records with no id fare just as they would if each had an id of its own" (
  setup: Setup,
  today: Day?,
  rows: List<Row>,
) {
  as_of = today.map(day => moment(day))
  rules = rules_for(setup, setup, as_of)
  records = rows.map(row => record_for(row))
  var numbered = copy records
  for at, record in records {
    if should_be_blank(record.id) { numbered[at].id = "form {at}" }
  }

  before = merge_as_of(as_of, rules, records)
  after = merge_as_of(as_of, rules, numbered)
  for at, choice in before.choices { expect fates(choice) == fates(after.choices[at]) }
}

// Returns what became of each source's values, whichever record had them: their votes, or a fault.
fn fates(choice: Choice) -> Set<Text> {
  winners = [choice.winner].filter_map(winner => copy winner)
  competing = winners + choice.supporters + choice.runners_up.map(loser => loser.candidate)
  Set.of(
    competing.map(listed => "{listed.origin.source} {listed.values} {listed.votes}")
      + choice.rejected.map(listed => "{listed.origin.source} {listed.values} {listed.fault}")
  )
}

test "a refusal lists each unknown name once, in any order of the inputs" (
  rows: List<Row>,
  seed: u64,
) {
  policy = Policy.new([["crm"], ["shop"]], [Rule.field("name", :newest)])
  var records = rows.map(row => record_for(row)), rng = random.new(seed)
  sources = ["billing", "web"].filter(source => records.any(record => record.source == source))
  fields = ["city", "street"].filter(field => {
    records.any(record => record.values.has(field) or record.field_dates.has(field))
  })

  rng.shuffle(edit records)
  if sources.is_empty() and fields.is_empty() {
    expect merge(policy, records) succeeds
  } else {
    expect merge(policy, records) fails refusal
      and refusal.sources == sources.map(name => copy name)
      and refusal.fields == fields.map(name => copy name)
  }
}
