// Finds the records that don't count as of a time: those that are in the future, and those that a
// later version has replaced.

part proofs/versions

import ./blank { is_blank, is_blank_value }
import ./record { Record }

internal type Standing = current | superseded | in_the_future

// Returns each record's standing. A version counts whatever values it has. A record whose id is
// blank is no version of any other.
internal fn find_standings(records: [Record], as_of: Moment?) -> List<Standing> {
  claim are_standings(result, records, as_of)

  var latest = Map<(Str, Str), Moment>()
  for at, record in records {
    invariant every key, date in latest {
      not is_blank_value(key.1) and any i in 0..at {
        records[i].source == key.0
          and records[i].id == key.1
          and records[i].updated == date
          and not records[i].is_in_the_future(as_of)
      }
    }

    invariant every i in 0..at {
      if records[i].updated is some(time)
          and not records[i].is_in_the_future(as_of)
          and not is_blank_value(records[i].id) {
        latest.get((records[i].source[..], records[i].id[..])) is some(date) and time <= date
      }
    }

    if is_blank(record.id) or has_date_after(record, as_of) { continue }
    updated = record.updated else continue
    edit so_far = latest.get_or_insert((record.source[..], record.id[..]), updated)
    so_far = max(so_far, updated)
  }

  records.map(record => {
    if has_date_after(record, as_of) { return Standing.in_the_future }
    date = latest.get((record.source[..], record.id[..]))
    if date is none or record.updated == date { :current } else { :superseded }
  })
}

fn has_date_after(record: Record, as_of: Moment?) -> Bool {
  claim result == record.is_in_the_future(as_of)

  now = as_of else return false
  (record.updated is some(time) and time > now) or record.field_dates.any((_, date) => date > now)
}

// The claims are written in terms of these definitions.

internal spec fn standing_of(record: Record, records: [Record], as_of: Moment?) -> Standing {
  if record.is_in_the_future(as_of) { return :in_the_future }
  if record.is_superseded_in(records, as_of) { :superseded } else { :current }
}

internal spec fn are_standings(standings: [Standing], records: [Record], as_of: Moment?) -> Bool {
  standings.size == records.size
    and every at, record in records { standings[at] == standing_of(record, records, as_of) }
}

// Whether `more` only adds records that are superseded or in the future.
internal spec fn adds_nothing_current(fewer: [Record], more: [Record], as_of: Moment?) -> Bool {
  (every record in fewer { more.has(record) }) and every record in more {
    fewer.has(record) or standing_of(record, fewer, as_of) != :current
  }
}
