// Says what it means for one candidate to be better than another. Only claims use these
// definitions. They compare what a caller sees, and know nothing of the scores that rank it.

part of choice

pub spec fn Candidate.is_better(
  self,
  other: Candidate,
  strategy: Strategy,
  rule: Rule,
  policy: Policy,
) -> Bool {
  opaque
  match strategy {
    :most_trusted => policy.trusts_more(rule, @origin.source, other.origin.source)
    :newest => @date is some(time) and (other.date is not some(rival) or time > rival)
    :oldest => @date is some(time) and (other.date is not some(rival) or time < rival)
    :most_votes => @votes > other.votes
    :most_complete => @values.size > other.values.size
    :longest => @length(rule) > other.length(rule)
  }
}

pub spec fn Candidate.length(self, rule: Rule) -> Int {
  rule.fields.sum(field => visible_length(@values.get(field.name) else ""))
}

pub spec fn Candidate.is_level(
  self,
  other: Candidate,
  strategy: Strategy,
  rule: Rule,
  policy: Policy,
) -> Bool {
  not @is_better(other, strategy, rule, policy)
    and not other.is_better(self, strategy, rule, policy)
}

// The order of last resort: by source, id, the record's date, values and the candidate's date.
pub spec fn Candidate.comes_first(self, other: Candidate, rule: Rule) -> Bool {
  opaque
  (mine, theirs) = (@origin, other.origin)
  if mine.source != theirs.source { return mine.source < theirs.source }
  if mine.id != theirs.id { return mine.id < theirs.id }
  if mine.updated != theirs.updated { return is_earlier(mine.updated, theirs.updated) }
  if @values_by_field(rule) != other.values_by_field(rule) {
    return @values_by_field(rule) < other.values_by_field(rule)
  }

  is_earlier(@date, other.date)
}

// No date comes before any date.
pub spec fn is_earlier(a: Moment?, b: Moment?) -> Bool {
  b is some(later) and (a is not some(time) or time < later)
}

// The values in the order of the rule's fields, with an empty text for each gap.
pub spec fn Candidate.values_by_field(self, rule: Rule) -> [Text] {
  rule.fields.map(field => @values.get(field.name) else "")
}

// The old name of `values_by_field`. It stays because an importer's own claims may use it.
pub spec fn Candidate.in_order(self, rule: Rule) -> [Text] { @values_by_field(rule) }

// Whether it's from the pinned record, and has a value for the pinned field.
pub spec fn Candidate.meets(self, pin: Pin) -> Bool {
  @origin.source == pin.record.source and @origin.id == pin.record.id and @values.has(pin.field)
}

pub spec fn Candidate.is_pinned_in(self, pins: Pins) -> Bool {
  any field, pinned in pins {
    @values.has(field) and pinned.source == @origin.source and pinned.id == @origin.id
  }
}

pub spec fn Candidate.pins_met(self, pins: [Pin]) -> Int { pins.count(pin => @meets(pin)) }

// Whether it beats the other for just this reason: they're level at each step that's tried sooner.
pub spec fn Candidate.beats(
  self,
  other: Candidate,
  reason: Reason,
  rule: Rule,
  policy: Policy,
  pins: [Pin],
) -> Bool {
  opaque
  if reason == :pin { return @pins_met(pins) > other.pins_met(pins) }
  @pins_met(pins) == other.pins_met(pins) and @beats_by_rule(other, reason, rule, policy)
}

pub spec fn Candidate.beats_by_rule(
  self,
  other: Candidate,
  reason: Reason,
  rule: Rule,
  policy: Policy,
) -> Bool {
  opaque
  match reason {
    :strategy(strategy) => strategy == rule.strategy and @is_better(other, strategy, rule, policy)
    :tie_breaker(strategy) => @is_level(other, rule.strategy, rule, policy)
      and @is_better(other, strategy, rule, policy)
      and any at, step in rule.tie_breakers {
        step == strategy
          and every sooner in 0..at { @is_level(other, rule.tie_breakers[sooner], rule, policy) }
      }
    :tie => @is_level(other, rule.strategy, rule, policy)
      and (every step in rule.tie_breakers { @is_level(other, step, rule, policy) })
      and @comes_first(other, rule)
    :no_candidates | :uncontested | :pin => false
  }
}

pub spec fn Candidate.outranks(
  self,
  other: Candidate,
  rule: Rule,
  policy: Policy,
  pins: [Pin],
) -> Bool {
  opaque
  any reason: Reason { @beats(other, reason, rule, policy, pins) }
}

// Whether the winner beats every other candidate, each list is best first, and each reason is true.
pub spec fn Choice.is_in_order(self, rule: Rule, policy: Policy, pins: [Pin]) -> Bool {
  opaque
  winner = @winner else return @reason == :no_candidates
  @reason == (@runners_up.first()?.reason else :uncontested)
    and (every at, supporter in @supporters {
      winner.outranks(supporter, rule, policy, pins)
        and every ahead in 0..at { @supporters[ahead].outranks(supporter, rule, policy, pins) }
    })
    and every at, loser in @runners_up {
      winner.beats(loser.candidate, loser.reason, rule, policy, pins) and every ahead in 0..at {
        @runners_up[ahead].candidate.outranks(loser.candidate, rule, policy, pins)
      }
    }
}

// Whether a user who chose this rule's strategy would object to this winning over a rival record.
pub spec fn Candidate.wrongs(
  self,
  rival: Record,
  rule: Rule,
  sources: [List<Text>],
  records: [Record],
  as_of: Moment?,
) -> Bool {
  opaque
  match rule.strategy {
    :most_trusted => if rule.preferred_sources.find(@origin.source) is some(place) {
      rule.preferred_sources[..place].has(rival.source)
    } else {
      rule.preferred_sources.has(rival.source) or any tier, names in sources {
        names.has(@origin.source) and any higher in 0..tier { sources[higher].has(rival.source) }
      }
    }
    :newest => any time: Moment {
      rival.has_date(time, rule) and not (@date is some(chosen) and chosen >= time)
    }
    :oldest => any time: Moment {
      rival.has_date(time, rule) and not (@date is some(chosen) and chosen <= time)
    }
    :most_votes => not any votes: Size {
      rival.has_votes(votes, rule, records, as_of) and votes <= @votes
    }
    :most_complete | :longest => false  // There's no plainer way to say these than `is_better`.
  }
}
