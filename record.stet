// The records that go into a merge, and how the result names them.

import ./policy { Rule }

// One of the duplicates. A field that's absent or blank has no value.
pub data Record { source: Text, id: Text, updated: Moment? = none, values: Map<Text, Text> }

// Names the record that a value came from.
pub data Origin { source: Text, id: Text, updated: Moment? = none }

Origin is Shown {
  fn text(self) -> Text { "{@source}/{@id}" }
}

pub fn Record.origin(self) -> Origin { Origin { source: @source, id: @id, updated: @updated } }

// The claims are written in terms of these definitions.

pub spec fn Origin.names(self, record: Record) -> Bool {
  @source == record.source and @id == record.id and @updated == record.updated
}

// Whether the record has a value for a field.
pub spec fn Record.gives(self, field: Str) -> Bool {
  @values.get(field) is some(value) and not value.is_blank()
}

// Whether the record has a value for any of a rule's fields.
pub spec fn Record.has_part(self, rule: Rule) -> Bool {
  any field in rule.fields { @gives(field.name) }
}

// Whether the record has a value for the rule, lacks no required field, and has no invalid value.
pub spec fn Record.may_compete(self, rule: Rule) -> Bool {
  @has_part(rule) and every field in rule.fields {
    if @gives(field.name) { field.is_valid(@values[field.name]) } else { not field.is_required }
  }
}

// Whether `values` has just what the record has for each of a rule's fields, gaps included.
pub spec fn Record.supplies(self, values: Map<Text, Text>, rule: Rule) -> Bool {
  every field in rule.fields {
    if @gives(field.name) {
      values.get(field.name) == @values.get(field.name)
    } else {
      not values.has(field.name)
    }
  }
}
