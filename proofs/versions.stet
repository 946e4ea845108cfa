// Shows that only the current records decide what's superseded.

part of versions

// Whatever a superseded record supersedes, its own later version does too. A record that's in the
// future supersedes nothing.
internal proof fn superseded_alike(fewer: [Record], more: [Record], as_of: Moment?) {
  require adds_nothing_current(fewer, more, as_of)
  claim every record in fewer {
    record.is_superseded_in(fewer, as_of) == record.is_superseded_in(more, as_of)
  }

  claim every record in more {
    record.is_superseded_in(fewer, as_of) == record.is_superseded_in(more, as_of)
  }
}
