// Lets one merge take a field from a record that the caller names.

part proofs/pin

import json { Json }
import ./offer { Offer }
import ./policy { Field, Rule }
import ./quoting { show_name }
import ./record { Origin }

// Names a record, whichever version of it is current.
pub data RecordId { source: Text, id: Text }

// The record that each pinned field should come from. It's a map, since a field has at most one.
pub type Pins = Map<Text, RecordId>

// One of a merge's pins.
pub data Pin is Json { field: Text, record: RecordId }

Pin is Shown {
  fn text(self) -> Text {
    "{show_name(@field)} to {show_name(@record.source)}/{show_name(@record.id)}"
  }
}

// Returns the pins on a rule's fields, in the rule's order. The rule's choice sees no others.
internal fn pins_for(rule: Rule, pins: Pins) -> List<Pin> {
  claim result == pins_on(rule.fields, pins)
  claim are_pins_of(result, rule, pins)
  claim if rule.repeats_no_field() { result.all_distinct(pin => pin.field) }

  rule.fields.filter_map(field => Pin { field: field.name, record: try pins.get(field.name) })
}

fn Pin.names(self, origin: Origin) -> Bool {
  @record.source == origin.source and @record.id == origin.id
}

// Whether the pin would be followed if these values won.
internal fn Pin.is_met_by(self, origin: Origin, values: Map<Text, Text>) -> Bool {
  @names(origin) and values.has(@field)
}

// Returns the number of pins that would be followed if the offer won.
internal fn count_met(pins: [Pin], offer: Offer, rule: Rule) -> Size {
  proved require offer.values.size == rule.fields.size
  claim if rule.repeats_no_field() { result == pins.count(pin => pin.is_met_in(offer, rule)) }

  // Few offers are pinned, so it would be a waste to name the values of them all.
  if not pins.any(pin => pin.names(offer.origin)) { return 0 }
  values = offer.named_values(rule)
  pins.count(pin => pin.is_met_by(offer.origin, values))
}

// The claims are written in terms of these definitions.

// Whether these are just the pins that are on the rule's fields.
internal spec fn are_pins_of(listed: [Pin], rule: Rule, pins: Pins) -> Bool {
  opaque
  every pin: Pin {
    listed.has(pin) == (rule.covers(pin.field) and pins.get(pin.field) == pin.record)
  }
}

internal spec fn Pin.is_met_in(self, offer: Offer, rule: Rule) -> Bool {
  @record.source == offer.origin.source
    and @record.id == offer.origin.id
    and offer.values.size == rule.fields.size
    and any at, field in rule.fields { field.name == @field and not offer.values[at].is_empty() }
}
