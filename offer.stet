// Reads what the records offer for one rule. Nothing after this step can tell what order the
// records came in, or whether one of them was repeated.

import ./policy { Rule }
import ./record { Origin, Record }

// One record's values for all of a rule's fields, in the rule's order. They're only ever moved
// together. A field that has no value is an empty text.
internal data Offer { origin: Origin, values: List<Text> }

// Why a record's values couldn't compete. Each case names the field.
pub type Fault = invalid(Text) | missing(Text)

Fault is Shown {
  fn text(self) -> Text {
    match self {
      :invalid(field) => "{field} is invalid"
      :missing(field) => "{field} is missing"
    }
  }
}

// Returns each different offer once, sorted by its contents.
internal fn offers_for(rule: Rule, records: [Record]) -> List<Offer> {
  var offers = records.map(record => offer_from(record, rule))
  offers.retain(offer => offer.filled_count() > 0)
  offers.sort_with(comes_before)
  offers.dedup()
  offers
}

fn offer_from(record: Record, rule: Rule) -> Offer {
  Offer { origin: record.origin(), values: rule.fields.map(field => value_in(record, field.name)) }
}

fn value_in(record: Record, field: Str) -> Text {
  if record.values.get(field) is some(value) and not value.is_blank() { value } else { "" }
}

// Different offers must never tie here, or the order of the inputs would show in the result.
fn comes_before(a: Offer, b: Offer) -> Bool {
  (a.origin.source[..], a.origin.id[..], a.recency(), a.values[..])
    < (b.origin.source[..], b.origin.id[..], b.recency(), b.values[..])
}

// Returns what's wrong with the first field that's at fault, or none if the offer may compete.
internal fn Offer.fault(self, rule: Rule) -> Fault? {
  for at, field in rule.fields {
    value = @values[at]
    if value.is_empty() {
      if field.is_required { return :missing(field.name) }
    } else if not field.is_valid(value) {
      return :invalid(field.name)
    }
  }

  none
}

internal fn Offer.filled_count(self) -> Int { @values.count(value => not value.is_empty()) }

// Returns a number that's higher for a newer offer, and lowest for one with no date.
internal fn Offer.recency(self) -> Int { @origin.updated?.micros() else Int.min_value() }

// Returns a number that's higher for an older offer, and lowest for one with no date.
internal fn Offer.seniority(self) -> Int {
  if @origin.updated is some(updated) { -updated.micros() } else { Int.min_value() }
}

// Returns the values by the names of their fields.
internal fn Offer.named_values(self, rule: Rule) -> Map<Text, Text> {
  var named = Map<Text, Text>()
  for at, value in @values {
    if not value.is_empty() { named[rule.fields[at].name] = value }
  }

  named
}
