// The records that go into a merge, and how the result names them.

import json { Json }
import ./blank { is_blank_value }
import ./fault { Fault }
import ./policy { Field, Rule }
import ./quoting { show_name }

// One of the duplicates. A field that's absent or blank has no value. Records that share a source
// and an id are versions of one record, and a later version replaces the whole of an earlier one.
// A record whose id is blank is no version of any other.
pub data Record {
  source: Text,
  id: Text,
  updated: Moment? = none,
  values: Map<Text, Text>,
  // When each value was last confirmed. A field that isn't here has the record's own date.
  field_dates: Map<Text, Moment> = Map(),
}

// Names the record that a value came from.
pub data Origin is Json { source: Text, id: Text, updated: Moment? = none }

Origin is Shown {
  fn text(self) -> Text { "{show_name(@source)}/{show_name(@id)}" }
}

// One of a record's `field_dates`.
pub data FieldDate is Json { field: Text, date: Moment }

FieldDate is Shown {
  fn text(self) -> Text { "{show_name(@field)} confirmed {@date}" }
}

pub fn Record.origin(self) -> Origin { Origin { source: @source, id: @id, updated: @updated } }

// The claims are written in terms of these definitions.

pub spec fn Origin.names(self, record: Record) -> Bool {
  @source == record.source and @id == record.id and @updated == record.updated
}

// Whether two lists differ only in their order, and in how often each record is repeated.
internal spec fn have_same_records(a: [Record], b: [Record]) -> Bool {
  (every record in a { b.has(record) }) and every record in b { a.has(record) }
}

// Whether the record's own date, or any that it gives a field, is after the as-of time.
pub spec fn Record.is_in_the_future(self, as_of: Moment?) -> Bool {
  opaque
  now = as_of else return false
  (@updated is some(time) and time > now) or any _, date in @field_dates { date > now }
}

// Whether `given` is the field to blame if the record is in the future only by its field dates, and
// otherwise none. That's the one with the latest date, and of those the first by name.
pub spec fn Record.has_future_field(self, given: FieldDate?, as_of: Moment?) -> Bool {
  opaque
  if not @is_in_the_future(as_of)
      or (@updated is some(time) and as_of is some(now) and time > now) {
    return given is none
  }

  given is some(latest)
    and @field_dates.get(latest.field) == latest.date
    and every field, date in @field_dates {
      date < latest.date or (date == latest.date and latest.field <= field)
    }
}

// Whether one of the records is a later version of this one, and isn't in the future. Any date is
// later than none. A record whose id is blank has no other versions.
pub spec fn Record.is_superseded_in(self, records: [Record], as_of: Moment?) -> Bool {
  opaque
  not is_blank_value(@id) and any other in records {
    other.source == @source
      and other.id == @id
      and not other.is_in_the_future(as_of)
      and other.updated is some(later)
      and (@updated is not some(time) or time < later)
  }
}

// Whether the record has a value for a field.
pub spec fn Record.gives(self, field: Str) -> Bool {
  @values.get(field) is some(value) and not is_blank_value(value)
}

// Whether the record has a field at all, even if that's only a blank or a date.
pub spec fn Record.mentions(self, field: Str) -> Bool {
  @values.has(field) or @field_dates.has(field)
}

pub spec fn Record.date_of(self, field: Str) -> Moment? {
  if @field_dates.has(field) { @field_dates[field] } else { @updated }
}

// Whether this is the earliest date of the rule's fields that have values, or none if one of those
// has no date.
pub spec fn Record.has_date(self, date: Moment?, rule: Rule) -> Bool {
  opaque
  (any field in rule.fields { @gives(field.name) and @date_of(field.name) == date })
    and every field in rule.fields {
      if @gives(field.name) and date is some(earliest) {
        @date_of(field.name) is some(time) and earliest <= time
      }
    }
}

// Whether the record has a value for any of a rule's fields.
pub spec fn Record.has_part(self, rule: Rule) -> Bool {
  any field in rule.fields { @gives(field.name) }
}

// Whether the record is current, has a value for the rule, lacks no required field, and has no
// invalid value. It may still be stale.
pub spec fn Record.is_valid(self, rule: Rule, records: [Record], as_of: Moment?) -> Bool {
  opaque
  not @is_in_the_future(as_of)
    and not @is_superseded_in(records, as_of)
    and @has_part(rule)
    and every field in rule.fields {
      if @gives(field.name) { field.is_valid(@values[field.name]) } else { not field.is_required }
    }
}

// Whether a shelf life applies, and one of the rule's values has no date or is older than that.
pub spec fn Record.is_stale(self, rule: Rule, as_of: Moment?) -> Bool {
  opaque
  as_of is some(now) and rule.shelf_life_of(@source) is some(life) and any field in rule.fields {
    @gives(field.name)
      and (@date_of(field.name) is not some(time) or now.micros() - time.micros() > life.micros())
  }
}

pub spec fn has_fresh_record(records: [Record], rule: Rule, as_of: Moment?) -> Bool {
  opaque
  any record in records {
    record.is_valid(rule, records, as_of) and not record.is_stale(rule, as_of)
  }
}

// Whether the record is valid, and is either fresh or has no fresh rival.
pub spec fn Record.may_compete(self, rule: Rule, records: [Record], as_of: Moment?) -> Bool {
  opaque
  @is_valid(rule, records, as_of)
    and not (@is_stale(rule, as_of) and has_fresh_record(records, rule, as_of))
}

// Whether the fault is true and comes first. Being in the future does, then being superseded, then
// the fields in order, and then being stale.
pub spec fn Record.first_fault_is(
  self,
  fault: Fault,
  rule: Rule,
  records: [Record],
  as_of: Moment?,
) -> Bool {
  opaque
  if @is_in_the_future(as_of) { return fault == :in_the_future }
  if @is_superseded_in(records, as_of) { return fault == :superseded }
  if @is_valid(rule, records, as_of) { return fault == :stale and @is_stale(rule, as_of) }
  any at, field in rule.fields {
    (every earlier in 0..at { @suits(rule.fields[earlier]) })
      and not @suits(field)
      and fault == if @gives(field.name) { :invalid(field.name) } else { :missing(field.name) }
  }
}

pub spec fn Record.suits(self, field: Field) -> Bool {
  if @gives(field.name) { field.is_valid(@values[field.name]) } else { not field.is_required }
}

// Whether `values` has just what the record has for each of a rule's fields, gaps included.
pub spec fn Record.supplies(self, values: Map<Text, Text>, rule: Rule) -> Bool {
  opaque
  every field in rule.fields {
    if @gives(field.name) {
      values.get(field.name) == @values.get(field.name)
    } else {
      not values.has(field.name)
    }
  }
}

// Whether two records have gaps in the same fields of a rule, and equal keys in the others.
pub spec fn Record.agrees_with(self, other: Record, rule: Rule) -> Bool {
  opaque
  every field in rule.fields {
    if @gives(field.name) and other.gives(field.name) {
      field.key(@values[field.name]) == field.key(other.values[field.name])
    } else {
      @gives(field.name) == other.gives(field.name)
    }
  }
}

// Whether `votes` is the number of different sources whose records compete and agree.
pub spec fn Record.has_votes(
  self,
  votes: Int,
  rule: Rule,
  records: [Record],
  as_of: Moment?,
) -> Bool {
  any sources: Set<Text> {
    sources.size == votes and @is_backed_by(sources, rule, records, as_of)
  }
}

pub spec fn Record.is_backed_by(
  self,
  sources: Set<Text>,
  rule: Rule,
  records: [Record],
  as_of: Moment?,
) -> Bool {
  opaque
  every source: Text {
    sources.has(source) == any other in records {
      other.source == source
        and other.may_compete(rule, records, as_of)
        and other.agrees_with(self, rule)
    }
  }
}
