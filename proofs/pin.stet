// Shows that a rule's list of pins only depends on where its own fields are pinned.

part of pin

internal proof fn same_pins(rule: Rule, a: Pins, b: Pins) {
  require every field in rule.fields { a.get(field.name) == b.get(field.name) }
  claim identical(pins_for(rule, a), pins_for(rule, b))

  same_pins_on(rule.fields, a, b)
}

internal spec fn pins_on(fields: [Field], pins: Pins) -> [Pin] {
  last = fields.last() else return []
  before = pins_on(fields[..fields.size - 1], pins)
  if pins.get(last.name) is some(record) {
    before + [Pin { field: last.name, record }]
  } else {
    before
  }
}

proof fn same_pins_on(fields: [Field], a: Pins, b: Pins) {
  require every field in fields { a.get(field.name) == b.get(field.name) }
  claim pins_on(fields, a) == pins_on(fields, b)

  if fields.size > 0 { same_pins_on(fields[..fields.size - 1], a, b) }
}
