// Shows that only the current records decide what's superseded.

part of versions

// Whatever a superseded record supersedes, its own later version does too.
internal proof fn same_superseded(fewer: [Record], more: [Record], as_of: Moment?) {
  require every record in fewer { more.has(record) }
  require every record in more { fewer.has(record) or record.is_superseded_in(fewer, as_of) }
  claim every record in fewer {
    record.is_superseded_in(fewer, as_of) == record.is_superseded_in(more, as_of)
  }

  claim every record in more {
    record.is_superseded_in(fewer, as_of) == record.is_superseded_in(more, as_of)
  }
}
