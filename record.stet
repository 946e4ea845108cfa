// The records that go into a merge, and how the result names them.

// One of the duplicates. A field that's absent or blank has no value.
pub data Record { source: Text, id: Text, updated: Moment? = none, values: Map<Text, Text> }

// Names the record that a value came from.
pub data Origin { source: Text, id: Text, updated: Moment? = none }

Origin is Shown {
  fn text(self) -> Text { "{@source}/{@id}" }
}

pub fn Record.origin(self) -> Origin { Origin { source: @source, id: @id, updated: @updated } }
