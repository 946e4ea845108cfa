// Shows that a refusal doesn't depend on the order of the records or of the pins.

part of survivor

proof fn same_strangers(policy: Policy, a: [Record], b: [Record], a_pins: Pins, b_pins: Pins) {
  require a_pins == b_pins
  require have_same_records(a, b)
  claim mentions_all(policy, a, a_pins) == mentions_all(policy, b, b_pins)
  claim every source: Text {
    is_strange_source(source, policy, a, a_pins) == is_strange_source(source, policy, b, b_pins)
  }

  claim every field: Text {
    is_strange_field(field, policy, a, a_pins) == is_strange_field(field, policy, b, b_pins)
  }
}

proof fn same_refusal(
  of_a: NotInPolicy,
  of_b: NotInPolicy,
  policy: Policy,
  a: [Record],
  b: [Record],
  a_pins: Pins,
  b_pins: Pins,
) {
  require a_pins == b_pins
  require have_same_records(a, b)
  require of_a.lists_strangers(policy, a, a_pins), of_b.lists_strangers(policy, b, b_pins)
  claim of_a == of_b

  same_strangers(policy, a, b, a_pins, b_pins)
  same_members_sorted(of_a.sources, of_b.sources, is_before)
  same_members_sorted(of_a.fields, of_b.fields, is_before)
}

proof fn refused_alike(policy: Policy, a: [Record], b: [Record], a_pins: Pins, b_pins: Pins) {
  require a_pins == b_pins
  require have_same_records(a, b)
  claim if merge(policy, a, a_pins) fails refusal {
    if merge(policy, b, b_pins) fails other { refusal == other }
  }

  prove every of_a: NotInPolicy {
    every of_b: NotInPolicy {
      if of_a.lists_strangers(policy, a, a_pins) and of_b.lists_strangers(policy, b, b_pins) {
        of_a == of_b
      }
    }
  } by {
    same_refusal(of_a, of_b, policy, a, b, a_pins, b_pins)
  }
}
