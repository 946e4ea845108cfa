// Reads what the records offer for one rule. Nothing after this step can tell what order the
// records came in, or whether one of them was repeated.

part proofs/offer

import ./blank { is_blank, length_without_filler, visible_length }
import ./fault { Fault }
import ./policy { Field, Policy, Rule }
import ./record { Origin, Record, has_fresh_record, have_same_records }
import ./versions { Standing, are_standings, superseded_alike, adds_nothing_current }

// One record's values for all of a rule's fields, in the rule's order. They're only ever moved
// together. A field that has no value is an empty text. `date` is that of the values, which
// needn't be the origin's.
internal data Offer {
  origin: Origin,
  values: List<Text>,
  date: Moment?,
  standing: Standing,
  is_stale: Bool,
}

// Returns each different offer once, sorted by its contents.
internal fn offers_for(
  rule: Rule,
  records: [Record],
  standings: [Standing],
  as_of: Moment?,
) -> List<Offer> {
  proved require are_standings(standings, records, as_of)
  claim are_offers_of(result, rule, records, as_of)

  var offers = List<Offer>()
  for at, record in records {
    invariant every offer in offers {
      any i in 0..at {
        records[i].has_part(rule) and offer.is_from(records[i], rule, records, as_of)
      }
    }

    invariant every i in 0..at {
      if records[i].has_part(rule) {
        any offer in offers { offer.is_from(records[i], rule, records, as_of) }
      }
    }

    // Every record has a standing, but an index would be a guard that needs a claim.
    standing = standings.get(at) else :current
    if offer_from(record, rule, standing, as_of) is some(offer) { offers.push(offer) }
  }

  sorted_without_repeats(offers)
}

fn sorted_without_repeats(take offers: List<Offer>) -> List<Offer> {
  claim result.strictly_sorted(comes_before)
  claim every offer in result { (old offers).has(offer) }
  claim every offer in old offers { result.has(offer) }

  proof offers_can_be_sorted(offers)
  offers.sort_with(comes_before)
  prove offers.sorted(comes_before)
  offers.dedup()
  prove offers.sorted(comes_before)
  prove every i in 1..offers.size { offers[i - 1] != offers[i] }
  prove every i in 1..offers.size { comes_before(offers[i - 1], offers[i]) }
  offers
}

// Returns none if the record has no value for the rule.
fn offer_from(record: Record, rule: Rule, standing: Standing, as_of: Moment?) -> Offer? {
  claim (result is not none) == record.has_part(rule)
  claim if result is some(offer) {
    offer.has_values_of(record, rule)
      and record.has_date(offer.date, rule)
      and offer.standing == standing
      and offer.is_stale == record.is_stale(rule, as_of)
      and offer.is_marked_by(rule, as_of)
  }

  values = rule.fields.map(field => value_in(record, field.name))
  if values.all(value => value.is_empty()) { return none }
  date = date_in(record, rule, values)
  is_stale = rule.is_stale(record.source, date, as_of)
  Offer { origin: record.origin(), values, date, standing, is_stale }
}

// Returns the earliest date of the fields that have values, or none if one of them has no date.
fn date_in(record: Record, rule: Rule, values: [Text]) -> Moment? {
  proved require values.size == rule.fields.size
  proved require every at, field in rule.fields {
    values[at].is_empty() != record.gives(field.name)
  }

  claim if record.has_part(rule) { record.has_date(result, rule) }

  var earliest: Moment? = none
  for at, field in rule.fields {
    invariant if earliest is some(so_far) {
      any i in 0..at {
        not values[i].is_empty() and record.date_of(rule.fields[i].name) == so_far
      }
    }

    invariant every i in 0..at {
      values[i].is_empty()
        or (earliest is some(so_far)
          and record.date_of(rule.fields[i].name) is some(time)
          and so_far <= time)
    }

    if value_at(values, at) is none { continue }
    date = try (record.field_dates.get(field.name) else record.updated)
    earliest = min(earliest else date, date)
  }

  earliest
}

fn value_in(record: Record, field: Str) -> Text {
  if record.values.get(field) is some(value) and not is_blank(value) { value } else { "" }
}

// Different offers must never tie here, or the order of the inputs would show in the result.
internal fn comes_before(a: Offer, b: Offer) -> Bool {
  // A caller can see this much of the order. It settles a full tie, and orders the rejections.
  if a.origin.source != b.origin.source { return a.origin.source < b.origin.source }
  if a.origin.id != b.origin.id { return a.origin.id < b.origin.id }
  if a.origin.updated != b.origin.updated {
    return lateness(a.origin.updated) < lateness(b.origin.updated)
  }

  if a.values != b.values { return a.values < b.values }
  if a.date != b.date { return lateness(a.date) < lateness(b.date) }

  // Only current offers compete, so this can show among the rejections, but never in a tie.
  if a.standing != b.standing { return a.standing.comes_before(b.standing) }

  // This only keeps offers apart, since one rule's offers that get this far have the same mark.
  not a.is_stale and b.is_stale
}

// Returns a number that's higher for a later date, and lowest for none.
fn lateness(date: Moment?) -> Int { date?.micros() else Int.min_value() }

// Returns an offer's value for the rule's field at a position, or none if that's a gap.
internal fn value_at(values: [Text], at: Size) -> Str? {
  proved require at < values.size
  claim if result is some(value) {
    value == values[at] and not value.is_empty()
  } else {
    values[at].is_empty()
  }

  // The position is in range, but an index would be a guard that needs a claim (see survivor.stet).
  if values.get(at) is some(value) and not value.is_empty() { value } else { none }
}

// Returns why the offer is rejected, or none if it competes. Every fault is found here, and the
// first one that applies is given.
internal fn Offer.fault(self, rule: Rule, has_fresh_rival: Bool) -> Fault? {
  proved require @values.size == rule.fields.size
  claim (result is none) == (@is_valid(rule) and not (@is_stale and has_fresh_rival))
  claim if result is some(fault) { @first_fault_is(fault, rule) }

  match @standing {
    :in_the_future(_) => return :in_the_future
    :superseded => return :superseded
    :current => {}
  }

  for at, field in rule.fields {
    if value_at(@values, at) is some(value) {
      if not field.is_valid(value) { return :invalid(field.name) }
    } else if field.is_required {
      return :missing(field.name)
    }
  }

  if @is_stale and has_fresh_rival { :stale } else { none }
}

// Whether some offers are stale, and there's a fresh one for them to give way to.
internal fn stale_have_a_fresh_rival(offers: [Offer], rule: Rule) -> Bool {
  proved require every offer in offers { offer.values.size == rule.fields.size }
  claim result == (has_fresh_offer(offers, rule) and any offer in offers { offer.is_stale })

  // Most rules have no stale offer, and the first test saves them extra calls of `is_valid`.
  offers.any(offer => offer.is_stale)
    and offers.any(
      offer => not offer.is_stale and offer.fault(rule, has_fresh_rival: false) is none
    )
}

internal fn Offer.filled_count(self) -> Int { @values.count(value => not value.is_empty()) }

// Returns the number of characters, without the filler in each value. It's an i128 so that
// no group is too long to add up.
internal fn Offer.length(self) -> i128 {
  claim result == @values.sum(value => visible_length(value))

  var total: i128 = 0
  for value in @values { total += length_without_filler(value) }
  total
}

// Returns a number that's higher for a newer offer, and lowest for one with no date.
internal fn Offer.recency(self) -> Int { lateness(@date) }

// Returns a number that's higher for an older offer, and lowest for one with no date.
internal fn Offer.seniority(self) -> Int {
  if @date is some(date) { -date.micros() } else { Int.min_value() }
}

// Returns the values by the names of their fields.
internal fn Offer.named_values(self, rule: Rule) -> Map<Text, Text> {
  proved require @values.size == rule.fields.size
  claim if rule.repeats_no_field() {
    @is_named_in(result, rule) and result.size == @filled_count()
  }

  var named = Map<Text, Text>()
  for at, field in rule.fields {
    invariant every name, _ in named {
      any i in 0..at { rule.fields[i].name == name }
    }

    invariant if rule.repeats_no_field() {
      every i in 0..at {
        if @values[i].is_empty() {
          not named.has(rule.fields[i].name)
        } else {
          named.get(rule.fields[i].name) == @values[i]
        }
      }
    }

    if value_at(@values, at) is some(value) { named[field.name] = value }
  }

  named
}

// The claims are written in terms of these definitions.

// Whether the mark follows from the source and the date. If so, it can never settle a tie.
internal spec fn Offer.is_marked_by(self, rule: Rule, as_of: Moment?) -> Bool {
  opaque
  @is_stale == rule.is_stale(@origin.source, @date, as_of)
}

// Whether each offer has a place for each of the rule's fields, comes from a ranked source, and is
// rightly marked.
internal spec fn all_fit(offers: [Offer], rule: Rule, policy: Policy) -> Bool {
  every offer in offers {
    offer.values.size == rule.fields.size
      and policy.ranks(offer.origin.source)
      and offer.is_marked_by(rule, policy.as_of)
  }
}

internal spec fn Offer.is_from(
  self,
  record: Record,
  rule: Rule,
  records: [Record],
  as_of: Moment?,
) -> Bool {
  @has_values_of(record, rule)
    and record.has_date(@date, rule)
    and @standing.is_of(record, records, as_of)
    and @is_stale == record.is_stale(rule, as_of)
    and @is_marked_by(rule, as_of)
}

internal spec fn Offer.has_values_of(self, record: Record, rule: Rule) -> Bool {
  opaque
  @origin.names(record) and @values.size == rule.fields.size and every at, field in rule.fields {
    if record.gives(field.name) {
      @values[at] == record.values[field.name]
    } else {
      @values[at] == ""
    }
  }
}

internal spec fn Offer.is_valid(self, rule: Rule) -> Bool {
  @standing == :current and @values.size == rule.fields.size and every at, field in rule.fields {
    if @values[at].is_empty() { not field.is_required } else { field.is_valid(@values[at]) }
  }
}

internal spec fn has_fresh_offer(offers: [Offer], rule: Rule) -> Bool {
  opaque
  any offer in offers { offer.is_valid(rule) and not offer.is_stale }
}

internal spec fn Offer.may_compete(self, rule: Rule, offers: [Offer]) -> Bool {
  @is_valid(rule) and not (@is_stale and has_fresh_offer(offers, rule))
}

internal spec fn Offer.first_fault_is(self, fault: Fault, rule: Rule) -> Bool {
  if @standing is :in_the_future(_) { return fault == :in_the_future }
  if @standing == :superseded { return fault == :superseded }
  if @is_valid(rule) { return fault == :stale and @is_stale }
  @values.size == rule.fields.size and any at, field in rule.fields {
    (every earlier in 0..at { suits(@values[earlier], rule.fields[earlier]) })
      and not suits(@values[at], field)
      and fault == if @values[at].is_empty() { :missing(field.name) } else { :invalid(field.name) }
  }
}

spec fn suits(value: Text, field: Field) -> Bool {
  if value.is_empty() { not field.is_required } else { field.is_valid(value) }
}

internal spec fn Offer.is_named_in(self, named: Map<Text, Text>, rule: Rule) -> Bool {
  @values.size == rule.fields.size and rule.covers_all(named) and every at, field in rule.fields {
    if @values[at].is_empty() {
      not named.has(field.name)
    } else {
      named.get(field.name) == @values[at]
    }
  }
}

internal spec fn Offer.agrees_with(self, other: Offer, rule: Rule) -> Bool {
  opaque
  @values.size == rule.fields.size
    and other.values.size == rule.fields.size
    and every at, field in rule.fields {
      if @values[at].is_empty() or other.values[at].is_empty() {
        @values[at] == other.values[at]
      } else {
        field.key(@values[at]) == field.key(other.values[at])
      }
    }
}

// Whether these are exactly the sources whose offers compete and agree with this one.
internal spec fn all_back(sources: Set<Text>, offer: Offer, rule: Rule, offers: [Offer]) -> Bool {
  opaque
  every source: Text {
    sources.has(source) == any other in offers {
      other.origin.source == source
        and other.may_compete(rule, offers)
        and other.agrees_with(offer, rule)
    }
  }
}

internal spec fn Offer.has_votes(self, votes: Int, rule: Rule, offers: [Offer]) -> Bool {
  any sources: Set<Text> {
    sources.size == votes and all_back(sources, self, rule, offers)
  }
}

internal spec fn are_offers_of(
  offers: [Offer],
  rule: Rule,
  records: [Record],
  as_of: Moment?,
) -> Bool {
  offers.strictly_sorted(comes_before)
    and (every offer in offers {
      any record in records {
        record.has_part(rule) and offer.is_from(record, rule, records, as_of)
      }
    })
    and (every record in records {
      if record.has_part(rule) {
        any offer in offers { offer.is_from(record, rule, records, as_of) }
      }
    })
}
