// Shows that a rule's list of pins only depends on where its own fields are pinned.

part of pin

internal proof fn same_pins(rule: Rule, a: Pins, b: Pins) {
  require every field in rule.fields { a.get(field.name) == b.get(field.name) }
  claim identical(pins_for(rule, a), pins_for(rule, b))
}

// What `pins_for` returns, in a form that suits a proof by induction.
internal spec fn pins_on(fields: [Field], pins: Pins) -> [Pin] {
  last = fields.last() else return []
  before = pins_on(fields[..fields.size - 1], pins)
  if pins.get(last.name) is some(record) {
    before + [Pin { field: last.name, record }]
  } else {
    before
  }
}
