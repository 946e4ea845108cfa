# survivor

Builds one best record from several records that are known to describe the same thing. You rank the
sources, pick a strategy for each field, and group the fields that belong together. It returns the
combined record, with each value's origin, the runners-up and the reason for each choice.

Add it to a Stet program with `stet add PATH/TO/THIS/FOLDER data/survivor`.

```stet
import data/survivor { Field, Policy, Record, Rule, merge }

fn is_email(value: Str) -> Bool { value.count("@") == 1 }

fn main() {
  // The crm is trusted most. Billing and the shop are trusted equally.
  policy = Policy.new(sources: [["crm"], ["billing", "shop"]], rules: [
    Rule.field("name", :most_votes),
    Rule { fields: [Field { name: "email", is_valid: is_email }], strategy: :most_trusted },
    Rule.group(["street", "city"], :most_complete),
  ])

  merged = merge(policy, [
    Record { source: "crm", id: "17", values: Map.of_pairs([
      ("name", "A. Okafor"), ("email", "none"), ("city", "Leeds"),
    ]) },
    Record { source: "billing", id: "9", values: Map.of_pairs([
      ("name", "Ada Okafor"), ("email", "ada@mail.example"),
    ]) },
    Record { source: "shop", id: "377", values: Map.of_pairs([
      ("name", "Ada Okafor"), ("street", "8 Abbey Walk"), ("city", "York"),
    ]) },
  ])

  Console.print("{merged.values}")
  Console.print(merged.explain())
}
```
```text
Map { "name": "Ada Okafor", "email": "ada@mail.example", "street": "8 Abbey Walk", "city": "York" }
name: decided by most_votes
  chosen     "Ada Okafor" from billing/9, 2 votes
  agrees     "Ada Okafor" from shop/377
  runner-up  "A. Okafor" from crm/17, 1 vote (decided by most_votes)
email: uncontested
  chosen     "ada@mail.example" from billing/9, 1 vote
  rejected   "none" from crm/17 (email is invalid)
street, city: decided by most_complete
  chosen     "8 Abbey Walk", "York" from shop/377, 1 vote
  runner-up  -, "Leeds" from crm/17, 1 vote (decided by most_complete)
```

[demo/main.stet](demo/main.stet) is a longer example, with dates and the other options. Build it
with `stet build demo/main.stet -o tmp/demo`.

## Records
A `Record` has a `source`, an `id`, an optional `updated` time, and `values`, which maps the names
of fields to text. A field that's absent or blank has no value.

`field_dates` may give any field its own date, which is when that value was last confirmed. A field
without one has the record's date.

A value is *blank* if it has only whitespace, control characters (U+0000–001F and U+007F–009F) and
those that Unicode calls default-ignorable, such as direction marks, zero-width spaces and the soft
hyphen. [blank.stet](blank.stet) lists them. A value with any other character is kept exactly as
you gave it.

## Versions
Records that share a source and an id are versions of one record. One is *superseded* if the merge
has a version with a later `updated` that isn't [in the future](#the-as-of-time). Any date is later
than none, and field dates don't count. Versions that share the latest date, or that are all
undated, are all current.

A superseded record never wins, supports or votes, even under `:oldest`. Each rule for which it has
a value rejects it with the fault `:superseded`, whatever is wrong with its values.

**A version is the whole record.** It supersedes the older ones for every rule, even where its own
values are absent, blank or invalid. So if your feed sends only the fields that changed, apply each
change to the version before it, and pass the complete record. Otherwise the fields that didn't
change are lost.

**A record whose id is blank is no version of any other,** so pass `""` for one that has none, such
as a web form. It never supersedes, and is never superseded. Its source still has one vote for each
value, and a pin to that source and id names every record that has them.

## Rules
A `Rule` chooses one field, or a group of fields. Each record's values for those fields are one
*candidate*, which wins or loses as a whole, gaps included. A candidate's *date* is the earliest
date of the fields for which it has values, or none if one of those has none.

| Strategy | The better candidate |
|-|-|
| `:most_trusted` | comes from a source in an earlier tier |
| `:newest`, `:oldest` | has the later, or the earlier, date. Any date beats none |
| `:most_votes` | has more sources that agree with it, on every field of the group |
| `:most_complete` | has values for more of the group's fields |
| `:longest` | has more characters. A run of blank ones inside a value counts as one if it has any whitespace, and otherwise as none. Those around a value count as none |

| Option | What it does |
|-|-|
| A rule's `tie_breakers` | Strategies to try in turn after its own. The default is `[:most_trusted, :newest, :most_votes]`. If they all tie, the first by source and id wins, and the reason is `:tie` |
| A rule's `preferred_sources` | Trusts these sources above all others for this rule, the first of them most |
| A rule's `shelf_life`, `source_shelf_lives` | How long a candidate stays [fresh](#shelf-lives), in general and for named sources |
| A field's `is_valid` | A named function. If it's false for a value, that whole candidate is rejected |
| A field's `is_required` | Rejects a candidate that has other fields of the group, but not this one |
| A field's `key` | A named function, such as `unicode.name_key`. Values agree if their keys are equal. Without one, they have to be the same text. The winner keeps its own spelling |
| A policy's `ignored_fields` | Fields that records may have, but that the result leaves out |
| A policy's `as_of` | The time at which ages are measured. Records with a later date are rejected |

`Policy.new` fails with a `PolicyError` if a source is ranked twice, a field is listed twice, a rule
has no fields, or a preferred source isn't ranked. It also fails, and names the rule's first field,
if a shelf life has no as-of time, is negative, or is for a source that isn't ranked. `merge` fails
with `NotInPolicy` if the records or [pins](#pins) have sources, fields or dates for fields that the
policy doesn't mention, and lists them all.

## The as-of time
The package has no clock, so it believes every date unless you give the policy an `as_of` time. A
record is then *in the future* if its own date, or any of its field dates, is after that time. It
never wins, supports, votes or supersedes, so an earlier time can give the result as it stood then.
Each rule for which it has a value rejects it with the fault `:in_the_future`, before any other.

If a record is in the future only by its field dates, each of its rejections also has a
`future_field`, with the latest of those as its `date`, and that `field`'s name. Of fields that
share that date, it's the first by name, as text. In `explain`, the line ends like
`(in the future: phone confirmed 2026-06-01T00:00:00.000Z)`.

A policy keeps the time that it was given. To merge as of now, make a new one with `Clock.now()`.

## Shelf lives
A candidate is *stale* if a shelf life applies to it, and it has no date or its age at the as-of
time is more than that. Otherwise it's *fresh*. One that has another fault is neither. A source's
own shelf life replaces the rule's general one, and a rule may have either without the other.

- If a rule has a fresh candidate, its stale ones are rejected with the fault `:stale`. That holds
  under every strategy, for preferred sources too, and even if they agree with the winner.
- If they're all stale, they compete as they would with no shelf life. The choice is then marked by
  `is_stale`, so that you can have it confirmed.

```stet
import data/survivor { Policy, Record, Rule, merge }
import time

fn midnight(day: Str) -> Moment { time.parse("{day}T00:00:00Z") else panic("not a day") }

fn main() {
  day = 24h
  rules = [
    Rule { ..Rule.field("city", :most_trusted), shelf_life: day * 365 },
    Rule {
      ..Rule.field("phone", :most_trusted),
      shelf_life: day * 365,
      source_shelf_lives: Map.of_pairs([("web", day * 90)]),
    },
  ]

  policy = Policy.new([["crm"], ["web"]], rules, as_of: midnight("2027-01-01"))
  merged = merge(policy, [
    Record {
      source: "crm",
      id: "1",
      updated: midnight("2026-12-01"),
      values: Map.of_pairs([("city", "Leeds")]),
      field_dates: Map.of_pairs([("city", midnight("2015-06-01"))]),
    },
    Record {
      source: "web",
      id: "1",
      updated: midnight("2026-06-01"),
      values: Map.of_pairs([("city", "York"), ("phone", "222")]),
    },
    Record {
      source: "web",
      id: "1",
      updated: midnight("9999-01-01"),
      values: Map.of_pairs([("phone", "999")]),
    },
  ])

  Console.print(merged.explain())
  for choice in merged.choices {
    if choice.is_stale { Console.print("Please confirm: {choice.fields.join(", ")}") }
  }
}
```
```text
city: uncontested
  chosen     "York" from web/1 at 2026-06-01T00:00:00.000Z, 1 vote
  rejected   "Leeds" from crm/1 at 2026-12-01T00:00:00.000Z, confirmed 2015-06-01T00:00:00.000Z (stale)
phone: uncontested (stale)
  chosen     "222" from web/1 at 2026-06-01T00:00:00.000Z, 1 vote
  rejected   "999" from web/1 at 9999-01-01T00:00:00.000Z (in the future)
Please confirm: phone
```

## Pins
When you know which record is right, *pin* the field to it. Pins belong to one merge, so keep them
with your customer and pass them each time. They map a field to a record's source and id, and have
no date, so a pin follows its record as new versions arrive.

```stet
import data/survivor { Pins, Policy, Record, RecordId, Rule, merge }

fn main() {
  rules = [Rule.field("name", :most_trusted), Rule.field("phone", :most_trusted)]
  policy = Policy.new([["crm"], ["web"]], rules)
  records = [
    Record { source: "crm", id: "1", values: Map.of_pairs([("name", "Ada"), ("phone", "111")]) },
    Record { source: "web", id: "1", values: Map.of_pairs([("phone", "333")]) },
  ]

  pins: Pins = Map.of_pairs([
    ("phone", RecordId { source: "web", id: "1" }),
    ("name", RecordId { source: "web", id: "9" }),
  ])

  merged = merge(policy, records, pins)
  Console.print(merged.explain())
  for choice in merged.choices {
    for pin in choice.unmet_pins { Console.print("Please check: {pin.field}") }
  }
}
```
```text
name: uncontested
  chosen     "Ada" from crm/1, 1 vote
  unmet pin  name to web/9
phone: decided by pin
  chosen     "333" from web/1, 1 vote
  runner-up  "111" from crm/1, 1 vote (decided by pin)
Please check: name
```

A candidate *meets* a pin if it's from that record, and has a value for that field. Pins are tried
before the strategy and the tie-breakers, and a runner-up that loses to one has the reason `:pin`.
Votes are unchanged, and the candidates that meet no pin keep their order.

A pin that the winner doesn't meet is *unmet*. It has no effect on who wins, and the choice lists it
in `unmet_pins`. A pin on an ignored field does nothing, and isn't listed.

- **A pin can't bring back a rejected value.** It never reaches a version that's superseded or in
  the future, and it's unmet if the current one is invalid, or is stale while the rule has a fresh
  candidate. If you've just confirmed a stale value, say so in its record's `field_dates`, and use
  an as-of time that's no earlier.
- **A pin on one field of a group brings the whole group,** gaps included. If a group's pins name
  different records, the candidate that meets the most of them wins.
- If several candidates meet as many pins, the strategy and the tie-breakers decide between them,
  and give the reason. That also settles a pinned record that has several current versions.

## The result
| On a `Merged` | What it gives |
|-|-|
| `values` | The combined record. A field is left out if its rule has no winner, or the winner has a gap there |
| `origin_of(field)` | The source, id and date of the record that the value came from |
| `choices`, `choice_for(field)` | For each rule: its `winner`, the `reason`, the `supporters` that agree with the winner, the `runners_up` that don't, what was `rejected` and why, its `unmet_pins`, and whether it `is_stale`. Each candidate and rejection has its `date` |
| `explain()` | All of the choices as text, as above. A record that has a date is shown with it, as in `crm/1 at 2026-03-01T00:00:00.000Z`. A candidate's date follows `, confirmed` if it's different |

In reports and errors, quoted text is a JSON string. Every blank character but the plain space is
escaped there, as in `"Ada\u200b"`, so that it can be seen.

To keep a result, put a `Merged`, or any part of one such as a `Choice` or an `Origin`, in a type of
your own that `is Json`. Each is saved by its parts, with its dates to the microsecond, so an origin
looks like `{"source":"crm","id":"1","updated":"2026-03-01T00:00:00.000Z"}`. A `NotInPolicy` or a
`PolicyError` can be saved in the same way.

## Limits
- **Versions that share a date are all current,** so one can't erase or correct another's value,
  even under a pin. If your export gives only the day, pass just that day's last version.
- **To freshen a stale group, each of its fields that has a value needs a date,** since a candidate
  is as old as its oldest value.
- **A fresh part of a group beats a stale whole,** even under `:most_complete`, unless the missing
  field is required.
- **To merge as of an earlier time, keep the records as they were then,** since a later field date
  rejects its whole record.
- **Values whose keys are all empty agree,** unless they're made invalid. With a key that keeps only
  digits, "n/a" and "unknown" are two votes for one phone, so give that field an `is_valid` too.

## What's proved
These hold for any records and pins, and any `is_valid` and `key` functions, as long as yours
return. A rule that compares two results only applies if both merges succeed.

**The policy**
- `Policy.new` keeps exactly the rules, ranks, ignored fields and as-of time that you give it. It
  refuses a policy if it has one of the seven faults above, and accepts every other. Its error names
  a fault that the policy really has.
- `Rule.field` and `Rule.group` give the default tie-breakers, prefer no source and have no shelf
  life. Their fields are optional, accept any value, and agree only with the same text.
- `merge` fails just when the records or the pins have a source or a field that the policy doesn't
  mention, even one that's only in `field_dates`. It then lists exactly those, sorted and once each.

**The values**
- No value is made up, and grouped fields come from the same record. For each rule, `values` has
  exactly the values and gaps of one input record, and that choice's `winner` names it as its origin.
  There are no other fields, and no value is blank.
- That record is *valid*: it isn't superseded or in the future, and its values pass your tests and
  include the required ones. A rule is only left without a winner if no record is valid, so a shelf
  life never costs it one.
- The records that *compete* are the fresh valid ones, or all the valid ones if none is fresh. No
  other record wins, supports, is a runner-up or votes.
- `origin_of` gives an origin just for the fields that have a value. It names a record that gave
  that very value, and is the same across a group. `choice_for` finds the field's own choice.

**The choices**
- The winner is the best of the candidates that compete. They're compared first by how many pins
  they meet, then by your strategy, and then by each tie-breaker. A full tie is settled by source,
  id, the record's date, values and the candidate's date, in that order. The supporters and the
  runners-up are each listed best first.
- A runner-up's reason is the first of those steps that tells it from the winner. The choice's reason
  is that of its best runner-up, or else says that there was no contest or no candidate.
- Each candidate and rejection has exactly the values of the record that it names, and the earliest
  of their dates. Every record that has a value for the rule is listed. Supporters agree with the
  winner, and runners-up don't.
- Only a record that doesn't compete is rejected. Its fault is the first that's true: it's in the
  future, it's superseded, a field is invalid or missing (the first such), or it's stale.
- A rejection has a `future_field` just when its record is in the future only by its field dates.
  It's the latest of them, and the first by name of those that tie. So each rejection for being in
  the future has a date that's after the as-of time.
- A record whose id is blank is never superseded, and supersedes no other.
- A choice is marked stale just when it has a winner and no valid record is fresh.
- A candidate's `votes` is the number of different sources that have a record which competes and
  agrees with it, however many copies each one sent.

**The pins**
- Each pin on a field that a rule chooses is either followed, so that `origin_of` names its record,
  or listed as unmet by that rule's choice, and never both. No other pin is listed.
- If a rule's pins all name one record, and it competes and has a value for each pinned field, they
  are all followed. A pin never makes a rejected record compete.
- Taking away unmet pins doesn't change the winner. In a group, it can still change the reasons, and
  the order of the other candidates.
- A pin changes no choice but the one that covers its field, and one on an ignored field changes
  nothing in the result.
- The order of the pins changes neither the result nor a refusal.

**Any call**
- Reordering the records, or passing one again, changes nothing in the result, down to the order of
  its fields. Nor does it change whether a merge is refused, or what the refusal lists.
- Adding or removing records that are superseded, or that are in the future, changes no value, and
  nothing in a choice but its rejections.
- A result, a choice or an origin that's saved as JSON reads back equal.
- Nothing in the package panics, unless one of your functions does or memory runs out.

The claims are on `Policy.new` and `merge`, and in [laws.stet](laws.stet). [merit.stet](merit.stet)
says what they mean by one candidate meeting a pin or beating another, [record.stet](record.stet) by
"stale" and "in the future", and [blank.stet](blank.stet) by "blank" and by a value's length.
They take the meaning of a character from Stet's own libraries.

## What's only tested
- That no rejection is listed twice, and the order of the rejections. Generated merges are compared
  with a slow, separate model.
- That records which are superseded or in the future don't change the order of the fields in
  `values`.
- That a marked choice is otherwise identical to the one that its rule makes with no shelf life.
- That your functions are never asked about a blank.
- The text of `explain` and of the errors. Generated reports are read back and compared with their
  choices, and each character that's blank or unsafe to print is tried in every name and value.
- That a result gives the same report once it's saved and read back, and that errors read back.
- That a program with its own `is_valid` and `key` can add the package with no warning about panics,
  save a result, be released even under `must not panic`, and rely on the laws in its own proofs.
- Time and size. 200,000 records of one field take about half a second to merge, whether they're
  all different, all versions of one record or all without ids, and with or without field dates, an
  as-of time, shelf lives and a pin. So do two records of 100,000 fields, even if each field is
  pinned. It's nearer a second if all 200,000 are current versions of the pinned record.

## Large policies
The package is meant for policies of up to hundreds of fields.

A merge's work grows with the number of records times the size of the policy, which is its fields,
tie-breakers and preferred sources, however few fields each record has. 10,000 records under 10,000
rules take about 1.5 seconds, and 5,000 under one group of 5,000 fields take 3 GB.

`origin_of` and `choice_for` search through the choices, so calling one for each of 100,000 fields
takes about 20 seconds. To list every origin of so wide a record, loop over `choices`.
