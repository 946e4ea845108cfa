// The records that go into a merge, and how the result names them.

import ./policy { Rule }

// One of the duplicates. A field that's absent or blank has no value.
pub data Record { source: Text, id: Text, updated: Moment? = none, values: Map<Text, Text> }

// Names the record that a value came from.
pub data Origin { source: Text, id: Text, updated: Moment? = none }

Origin is Shown {
  fn text(self) -> Text { "{@source}/{@id}" }
}

pub fn Record.origin(self) -> Origin { Origin { source: @source, id: @id, updated: @updated } }

// The claims are written in terms of these definitions.

pub spec fn Origin.names(self, record: Record) -> Bool {
  @source == record.source and @id == record.id and @updated == record.updated
}

// Whether the record has a value for a field.
pub spec fn Record.gives(self, field: Str) -> Bool {
  @values.get(field) is some(value) and not value.is_blank()
}

// Whether the record has a value for any of a rule's fields.
pub spec fn Record.has_part(self, rule: Rule) -> Bool {
  any field in rule.fields { @gives(field.name) }
}
