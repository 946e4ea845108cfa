// Finds the records that a later version has replaced.

part proofs/versions

import ./record { Record }

// Returns, for each record, whether it's superseded. A version counts whatever values it has.
internal fn find_superseded(records: [Record]) -> List<Bool> {
  claim marks_superseded(result, records)

  var latest = Map<(Str, Str), Moment>()
  for at, record in records {
    invariant every key, date in latest {
      any i in 0..at {
        records[i].source == key.0 and records[i].id == key.1 and records[i].updated == date
      }
    }

    invariant every i in 0..at {
      if records[i].updated is some(time) {
        latest.get((records[i].source[..], records[i].id[..])) is some(date) and time <= date
      }
    }

    updated = record.updated else continue
    edit so_far = latest.get_or_insert((record.source[..], record.id[..]), updated)
    so_far = max(so_far, updated)
  }

  records.map(record => {
    latest.get((record.source[..], record.id[..])) is some(date) and record.updated != date
  })
}

// The claims are written in terms of these definitions.

internal spec fn marks_superseded(marks: [Bool], records: [Record]) -> Bool {
  marks.size == records.size
    and every at, record in records { marks[at] == record.is_superseded_in(records) }
}
