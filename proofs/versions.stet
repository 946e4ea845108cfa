// Shows that only the current records decide what's superseded.

part of versions

// Whatever a superseded record supersedes, its own later version does too.
internal proof fn same_superseded(fewer: [Record], more: [Record]) {
  require every record in fewer { more.has(record) }
  require every record in more { fewer.has(record) or record.is_superseded_in(fewer) }
  claim every record in fewer {
    record.is_superseded_in(fewer) == record.is_superseded_in(more)
  }

  claim every record in more {
    record.is_superseded_in(fewer) == record.is_superseded_in(more)
  }
}
