// Lets one merge take a field from a record that the caller names.

import ./offer { Offer }
import ./policy { Rule }
import ./quoting { show_name }
import ./record { Origin }

// Names a record, whichever version of it is current.
pub data RecordId { source: Text, id: Text }

// The record that each pinned field should come from. It's a map, since a field has at most one.
pub type Pins = Map<Text, RecordId>

// One of a merge's pins.
pub data Pin { field: Text, record: RecordId }

Pin is Shown {
  fn text(self) -> Text {
    "{show_name(@field)} to {show_name(@record.source)}/{show_name(@record.id)}"
  }
}

// Returns the pins on a rule's fields, in the rule's order. The rule's choice sees no others.
internal fn pins_for(rule: Rule, pins: Pins) -> List<Pin> {
  rule.fields.filter_map(field => Pin { field: field.name, record: try pins.get(field.name) })
}

fn Pin.names(self, origin: Origin) -> Bool {
  @record.source == origin.source and @record.id == origin.id
}

// Whether the pin would be followed if these values won.
internal fn Pin.is_met_by(self, origin: Origin, values: Map<Text, Text>) -> Bool {
  @names(origin) and values.has(@field)
}

// Returns the number of pins that would be followed if the offer won.
internal fn count_met(pins: [Pin], offer: Offer, rule: Rule) -> Size {
  proved require offer.values.size == rule.fields.size

  // Few offers are pinned, so it would be a waste to name the values of them all.
  if not pins.any(pin => pin.names(offer.origin)) { return 0 }
  values = offer.named_values(rule)
  pins.count(pin => pin.is_met_by(offer.origin, values))
}
