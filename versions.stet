// Finds the records that don't count as of a time: those that are in the future, and those that a
// later version has replaced.

part proofs/versions

import ./blank { is_blank, is_blank_value }
import ./record { FieldDate, Record }

internal type Standing =
  | current
  | superseded
  // It names a field unless the record's own date is in the future. That's kept behind a pointer,
  // since each offer has a standing, and larger offers make every merge slower.
  | in_the_future(Frozen<FieldDate>?)

internal fn Standing.future_field(self) -> FieldDate? {
  if self is :in_the_future(some(latest)) { latest.value } else { none }
}

// Orders the standings of two offers that are otherwise alike. Different standings never tie.
internal fn Standing.comes_before(self, other: Standing) -> Bool {
  match (self, other) {
    // A caller can see these in the order of the rejections.
    (:current | :superseded, :in_the_future(_)) => true
    (:in_the_future(some(a)), :in_the_future(some(b))) =>
      (a.date, a.field[..]) < (b.date, b.field[..])
    // These only keep standings apart. No two offers with the same origin differ in these ways.
    (:current, :superseded) | (:in_the_future(none), :in_the_future(some(_))) => true
    else => false
  }
}

// Returns each record's standing. A version counts whatever values it has. A record whose id is
// blank is no version of any other.
internal fn find_standings(records: [Record], as_of: Moment?) -> List<Standing> {
  claim are_standings(result, records, as_of)

  var standings = records.map(record => standing_alone(record, as_of))

  // This is the date of the latest version of each source and id.
  var latest = Map<(Str, Str), Moment>()
  for at, record in records {
    invariant every key, date in latest {
      not is_blank_value(key.1) and any i in 0..at {
        records[i].source == key.0
          and records[i].id == key.1
          and records[i].updated == date
          and not records[i].is_in_the_future(as_of)
      }
    }

    invariant every i in 0..at {
      if records[i].updated is some(time)
          and not records[i].is_in_the_future(as_of)
          and not is_blank_value(records[i].id) {
        latest.get((records[i].source[..], records[i].id[..])) is some(date) and time <= date
      }
    }

    if is_blank(record.id) or standings[at] is :in_the_future(_) { continue }
    updated = record.updated else continue
    edit so_far = latest.get_or_insert((record.source[..], record.id[..]), updated)
    so_far = max(so_far, updated)
  }

  for at, record in records {
    invariant every i in 0..at { standings[i].is_of(records[i], records, as_of) }

    date = latest.get((record.source[..], record.id[..])) else continue
    if standings[at] is :current and record.updated != date { standings[at] = :superseded }
  }

  standings
}

// Returns the standing that the record would have with no other versions, so it's either current or
// in the future. If only its field dates put it there, it names the latest of them, and of the
// fields that share that date, the first by name.
fn standing_alone(record: Record, as_of: Moment?) -> Standing {
  claim result.is_of_alone(record, as_of)

  now = as_of else return :current
  if record.updated is some(time) and time > now { return :in_the_future(none) }
  var latest: FieldDate? = none
  for field, date in record.field_dates {
    invariant if latest is some(best) {
      best.date > now and record.field_dates.get(best.field) == best.date
    }

    if date <= now { continue }
    if latest is not some(best) or date > best.date or (date == best.date and field < best.field) {
      latest = FieldDate { field, date }
    }
  }

  if latest is some(field) { :in_the_future(Frozen.of(field)) } else { :current }
}

// The claims are written in terms of these definitions.

internal spec fn Standing.is_of(self, record: Record, records: [Record], as_of: Moment?) -> Bool {
  match self {
    :current => not record.is_in_the_future(as_of) and not record.is_superseded_in(records, as_of)
    :superseded => not record.is_in_the_future(as_of) and record.is_superseded_in(records, as_of)
    :in_the_future(field) =>
      record.is_in_the_future(as_of) and record.has_future_field(field?.value, as_of)
  }
}

// Whether it's the standing that the record would have with no other versions.
spec fn Standing.is_of_alone(self, record: Record, as_of: Moment?) -> Bool {
  match self {
    :current => not record.is_in_the_future(as_of)
    :superseded => false
    :in_the_future(field) =>
      record.is_in_the_future(as_of) and record.has_future_field(field?.value, as_of)
  }
}

internal spec fn are_standings(standings: [Standing], records: [Record], as_of: Moment?) -> Bool {
  standings.size == records.size
    and every at, record in records { standings[at].is_of(record, records, as_of) }
}

// Whether `more` only adds records that are superseded or in the future.
internal spec fn adds_nothing_current(fewer: [Record], more: [Record], as_of: Moment?) -> Bool {
  (every record in fewer { more.has(record) }) and every record in more {
    fewer.has(record) or not Standing.current.is_of(record, fewer, as_of)
  }
}
