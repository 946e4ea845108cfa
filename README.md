# survivor

This package builds one best record from several that you already know describe the same thing, such
as a customer who appears in your CRM, your billing system and your shop. You say how far you trust
each source and how each field should be chosen. It returns the combined record, and tells you where
each value came from, which values lost, and why.

To get started, read [the first example](#your-first-merge) and [the terms](#terms). The sections
after those are for looking things up, and end with [what's proved](#whats-proved),
[what's only tested](#whats-only-tested) and [the limits](#limits).

## Your first merge
Add the package to a Stet program with `stet add PATH/TO/THIS/FOLDER data/survivor`. Then put this
in src/main.stet, and run it with `stet run`.

```stet
import data/survivor { Field, Policy, Record, Rule, merge }

fn is_email(value: Str) -> Bool { value.count("@") == 1 }

fn main() {
  // The crm is trusted most. Billing and the shop are trusted equally.
  policy = Policy.new(sources: [["crm"], ["billing", "shop"]], rules: [
    // Take the name that the most sources agree on.
    Rule.field("name", :most_votes),
    // Take the email from the most trusted source that has a real one.
    Rule { fields: [Field { name: "email", is_valid: is_email }], strategy: :most_trusted },
    // Take the street and the city together, from the record that has the most of them.
    Rule.group(["street", "city"], :most_complete),
  ])

  merged = merge(policy, [
    Record { source: "crm", id: "17", values: Map.of_pairs([
      ("name", "A. Okafor"), ("email", "none"), ("city", "Leeds"),
    ]) },
    Record { source: "billing", id: "9", values: Map.of_pairs([
      ("name", "Ada Okafor"), ("email", "ada@mail.example"),
    ]) },
    Record { source: "shop", id: "377", values: Map.of_pairs([
      ("name", "Ada Okafor"), ("street", "8 Abbey Walk"), ("city", "York"),
    ]) },
  ])

  for field, value in merged.values { Console.print("{field} = {value}") }
  if merged.origin_of("city") is some(origin) {
    Console.print("The city came from record {origin.id} of the {origin.source}.")
  }

  Console.print(merged.explain())
}
```
```text
name = Ada Okafor
email = ada@mail.example
street = 8 Abbey Walk
city = York
The city came from record 377 of the shop.
name: decided by most_votes
  chosen     "Ada Okafor" from billing/9, 2 votes
  agrees     "Ada Okafor" from shop/377
  runner-up  "A. Okafor" from crm/17, 1 vote (decided by most_votes)
email: uncontested
  chosen     "ada@mail.example" from billing/9, 1 vote
  rejected   "none" from crm/17 (email is invalid)
street, city: decided by most_complete
  chosen     "8 Abbey Walk", "York" from shop/377, 1 vote
  runner-up  -, "Leeds" from crm/17, 1 vote (decided by most_complete)
```

[demo/main.stet](demo/main.stet) is a longer example, with dates and more options. Build it with
`stet build demo/main.stet -o tmp/demo`.

## Terms
- A *record* has the `source` that it came from, its `id` there, an optional `updated` date, and its
  `values`, which map the names of fields to text. The first three are its values' *origin*.
- A *rule* chooses one field, or a *group* of fields that have to come from the same record. Its
  *strategy* says what makes one value better than another.
- A *policy* holds the rules, and ranks the sources in *tiers*, with the most trusted tier first.
- A *candidate* is one record's values for one rule's fields. A field that has no value is a *gap*.
  A candidate wins or loses as a whole, gaps included. A record that has only gaps is no candidate.
- A candidate is either *rejected* for a *fault*, such as an invalid value, or it *competes*. One
  that's rejected never wins and has no vote.
- Candidates *agree* if they match on every field. A candidate has one *vote* for each source that
  has a competing candidate which agrees with it, including its own. So a source whose records
  differ votes for each of their values.
- The best candidate that competes is the *winner*. The others are its *supporters* if they agree
  with it, and *runners-up* if they don't. A *choice* lists all of these for one rule, and gives the
  *reason* that the winner won.

## Records
A field has no value if it's absent or *blank*. Text is blank if it has only whitespace, control
characters (U+0000–001F and U+007F–009F) and those that Unicode calls default-ignorable, such as
zero-width spaces and the soft hyphen. [blank.stet](blank.stet) lists them. Any other value is kept
exactly as you gave it.

A record's `field_dates` may say when each value was last confirmed. A field without one has the
record's date. A candidate's *date* is the earliest date of its values, or none if one has none.

## Rules
| Strategy | Which candidate is better |
|-|-|
| `:most_trusted` | It comes from a source in an earlier tier. |
| `:newest`, `:oldest` | It has the later, or the earlier, date. Any date beats none. |
| `:most_votes` | It has more votes. |
| `:most_complete` | It has values for more of the group's fields. |
| `:longest` | It has more characters. A run of blank ones counts as one if it's inside a value and has whitespace, and otherwise as none. |

| Option | What it does |
|-|-|
| A rule's `tie_breakers` | These strategies are tried in turn after the rule's own. The default is `[:most_trusted, :newest, :most_votes]`. |
| A rule's `preferred_sources` | This rule trusts these sources above all others, and the first of them most. |
| A field's `is_valid` | If this named function is false for a value, the whole candidate is rejected as `:invalid`. |
| A field's `is_required` | A candidate that has a gap here is rejected as `:missing`. |
| A field's `key` | Values agree if this named function, such as `unicode.name_key`, gives the same text for them. Without it, they have to be the same text. The winner keeps its own spelling. |
| A policy's `ignored_fields` | Records may have these fields, but the result leaves them out. |

If every strategy ties, the reason is `:tie`. The winner is then the first by source, id, the
record's date, values and the candidate's date, in that order.

## The result
| On a `Merged` | What it gives |
|-|-|
| `values` | This is the combined record. It leaves out a field whose rule has no winner, or whose winner has a gap there. |
| `origin_of(field)` | This is the source, id and date of the record that the value came from. |
| `choices`, `choice_for(field)` | Each choice has its `winner`, the `reason` that it won, its `supporters` and `runners_up`, and what was `rejected` and why. Each candidate and rejection has its `date`. |
| `explain()` | This is a *report* of every choice, as in the example. A dated record is shown as `crm/1 at 2026-03-01T00:00:00.000Z`, and the candidate's date follows `, confirmed` if it's different. |

In reports and errors, quoted text is a JSON string. Every blank character but the plain space is
escaped, as in `"Ada\u200b"`, so that it can be seen.

To save a result, any part of one or an error, put it in a type of your own that `is Json`. Each is
saved by its parts, with its dates to the microsecond, so an origin looks like
`{"source":"crm","id":"1","updated":"2026-03-01T00:00:00.000Z"}`.

## The as-of time
The package has no clock, so it believes every date unless you give the policy an `as_of` time. To
merge as of now, make a new policy with `Clock.now()`. A record is *in the future* if its own date,
or any of its field dates, is after that time. Its candidates are rejected as `:in_the_future`, so
an earlier time can give the result as it stood then.

If only its field dates put it there, each rejection has a `future_field`, with the latest `date`
and its `field`. Of fields that share that date, it's the first by name. The report's line then ends
like `(in the future: phone confirmed 2026-06-01T00:00:00.000Z)`.

## Versions
Records that share a source and an id are *versions* of one record. A version is *superseded* if
another has a later `updated` and isn't in the future. Any date is later than none, and field dates
don't count. Its candidates are rejected as `:superseded`, even under `:oldest`. A version that's
neither superseded nor in the future is *current*.

**A version is the whole record.** It supersedes the older ones for every rule, even where its own
values are absent, blank or invalid. So if your feed sends only the fields that changed, apply each
change to the version before it, and pass the complete record. Otherwise the other fields are lost.

A record whose id is blank never supersedes and is never superseded, so pass `""` for one that has
no id, such as a web form. Such records still share their source's vote.

## Shelf lives
A candidate is *valid* if its record is current, its values pass `is_valid`, and it has the required
fields. A rule may also give its candidates a `shelf_life`, and `source_shelf_lives` replaces that
for the sources that it names. A rule may have either without the other.

A valid candidate is *stale* if a shelf life applies to it, and it has no date or is older than that
at the as-of time. Otherwise it's *fresh*.

- If a rule has a fresh candidate, its stale ones are rejected as `:stale`. That holds under every
  strategy, for preferred sources too, and even if they agree with the winner.
- If they're all stale, they compete as they would with no shelf life. The choice is then marked by
  `is_stale`, so that you can have it confirmed.

```stet
import data/survivor { Policy, Record, Rule, merge }
import time

fn midnight(day: Str) -> Moment { time.parse("{day}T00:00:00Z") else panic("not a day") }

fn main() {
  rule = Rule { ..Rule.field("city", :most_trusted), shelf_life: 24h * 365 }
  policy = Policy.new([["crm"], ["web"]], [rule], as_of: midnight("2027-01-01"))
  records = [("crm", "Leeds", "2015-06-01"), ("web", "York", "2026-06-01")].map(
    ((source, city, day)) => Record {
      source,
      id: "1",
      values: Map.of_pairs([("city", copy city)]),
      field_dates: Map.of_pairs([("city", midnight(day))]),
    }
  )

  Console.print(merge(policy, records).explain())
}
```
```text
city: uncontested
  chosen     "York" from web/1, confirmed 2026-06-01T00:00:00.000Z, 1 vote
  rejected   "Leeds" from crm/1, confirmed 2015-06-01T00:00:00.000Z (stale)
```

## Pins
When you know which record is right, you can *pin* a field to that record's source and id. A pin has
no date, so it follows its record as new versions arrive. Pins belong to one merge, so keep them
with your customer and pass them each time.

```stet
import data/survivor { Pins, Policy, Record, RecordId, Rule, merge }

fn main() {
  policy = Policy.new([["crm"], ["web"]], [Rule.field("phone", :most_trusted)])
  records = [
    Record { source: "crm", id: "1", values: Map.of_pairs([("phone", "111")]) },
    Record { source: "web", id: "1", values: Map.of_pairs([("phone", "333")]) },
  ]

  pins: Pins = Map.of_pairs([("phone", RecordId { source: "web", id: "1" })])
  merged = merge(policy, records, pins)
  Console.print(merged.explain())
  for choice in merged.choices {
    for pin in choice.unmet_pins { Console.print("Please check: {pin.field}") }
  }
}
```
```text
phone: decided by pin
  chosen     "333" from web/1, 1 vote
  runner-up  "111" from crm/1, 1 vote (decided by pin)
```

A candidate *meets* a pin if it has that source and id, even a blank one, and a value for that
field. One that meets more pins is better, whatever the strategy says, and the reason is then
`:pin`. Among those that meet as many, such as the current versions of a pinned record, the rule
decides as usual. Pins change no votes.

- A pin that the winner doesn't meet is *unmet*. It has no effect on who wins, and the choice lists
  it in `unmet_pins`. A pin on an ignored field does nothing, and isn't listed.
- **A pin can't bring back a rejected candidate.** If you've just confirmed a stale value, say so in
  its record's `field_dates`, and use an as-of time that's no earlier.
- **A pin on one field of a group brings the whole group,** gaps included. If a group's pins name
  different records, the candidate that meets the most of them wins.

## Errors
`Policy.new` fails with a `PolicyError` if a source is ranked twice, a field is listed twice, a rule
has no fields, or a preferred source isn't ranked. It also fails, and names the rule's first field,
if a shelf life has no as-of time, is negative, or is for a source that isn't ranked.

`merge` fails with `NotInPolicy` if the records or the pins have a source or a field that the policy
doesn't mention, even one that's only in `field_dates`. It lists those names, sorted and once each.

## What's proved
The compiler proves these four promises for any records and pins, and for any `is_valid` and `key`
functions that return.

1. **Fields that you group always come from the same record.** The result has exactly that record's
   values and gaps for them, so one address is never completed from another.
2. **A source can't outvote the others by repeating itself.** However many copies it sends, they
   count as one vote.
3. **The order of your records never changes the result,** down to the order of its fields. Nor does
   passing a record again, or reordering the pins. None of those changes an error either.
4. **No value is made up.** Each one is exactly what a record gave for that field, and `origin_of`
   names that record. The result has no blank value, and no field that your rules don't choose. A
   field that has no value has no origin.

The rest of this section is proved too. Where two results are compared, both merges have to succeed.

**Policies and errors**
- `Policy.new` keeps exactly the rules, ranks, ignored fields and as-of time that you give it.
  `Rule.field` and `Rule.group` leave every option at its default.
- `Policy.new` and `merge` fail in just the cases under [Errors](#errors). A `PolicyError` names
  something that's really wrong, and a `NotInPolicy` lists exactly the names that it should.
- Nothing in the package panics, unless one of your functions does or memory runs out.

**Who competes**
- The candidates that compete are the fresh ones, or all the valid ones if none is fresh. No other
  wins, supports, is a runner-up or votes, even if it's pinned.
- A rule is only left without a winner if it has no valid candidate. Its choice is marked stale just
  when it has a winner and none is fresh.
- Every other candidate is rejected, for the first fault that's true: it's in the future, it's
  superseded, a field is invalid or missing (the first such), or it's stale.
- A rejection has the `future_field` that's described above, so each one for being in the future
  shows a date that's after the as-of time.
- A record whose id is blank is never superseded, and supersedes no other.
- Adding or removing records that are superseded, or that are in the future, changes no value, and
  nothing in a choice but its rejections.

**Who wins**
- The winner is the best candidate by the pins, your strategy, each tie-breaker and then the order
  for a full tie. The supporters and the runners-up are each listed best first.
- A runner-up's reason is the first of those steps that tells it from the winner. The choice's
  reason is that of its best runner-up, or else says that there was no contest or no candidate.
- Each pin on a field that a rule chooses is either followed, so that `origin_of` names its record,
  or listed as unmet by that rule's choice, and never both. No other pin is listed.
- A rule's pins are all followed if one candidate that competes meets them all.
- Taking away unmet pins doesn't change the winner. In a group, it can still change the reasons, and
  the order of the other candidates.
- A pin changes no choice but the one that covers its field, and one on an ignored field changes
  nothing in the result.

**What you're told**
- A choice lists every record that has a value for its rule, with exactly that record's values, the
  earliest of their dates and, if it competes, its votes. Supporters agree with the winner, and
  runners-up don't.
- `choice_for` finds the field's own choice, and `origin_of` gives the origin of its winner.
- A result, a choice or an origin that's saved as JSON reads back equal.

The claims are on `Policy.new` and `merge`, and in [laws.stet](laws.stet). The terms that they use
are defined in [record.stet](record.stet), [merit.stet](merit.stet), [choice.stet](choice.stet) and
[blank.stet](blank.stet). They take the meaning of a character from Stet's own libraries.

## What's only tested
- No rejection is listed twice, and the rejections are in the order that [NOTES.md](NOTES.md) gives.
  Generated merges are compared with a slow, separate model.
- Records that are superseded or in the future don't change the order of the fields in `values`.
- A choice that's marked stale is otherwise the one that its rule makes with no shelf life.
- Your functions are never asked about a blank.
- Reports and errors have the right text. Generated reports are read back and compared with their
  choices, and each character that's blank or unsafe to print is tried in every name and value.
- A result gives the same report once it's saved and read back, and errors read back equal.
- A program with its own `is_valid` and `key` can add the package with no warning about panics, save
  a result, be released even under `must not panic`, and rely on the laws in its own proofs.
- The examples on this page print what's shown.

## Limits
- **Versions that share the latest date, or are all undated, are all current,** so one can't erase
  or correct another's value, even under a pin. If your export gives only the day, pass just that
  day's last version.
- **To freshen a stale group, each of its fields that has a value needs a date,** since a candidate
  is as old as its oldest value.
- **A fresh part of a group beats a stale whole,** even under `:most_complete`, unless the missing
  field is required.
- **To merge as of an earlier time, keep the records as they were then,** since a later field date
  rejects its whole record.
- **Values whose keys are all empty agree,** unless they're made invalid. With a key that keeps only
  digits, "n/a" and "unknown" are two votes for one phone, so give that field an `is_valid` too.

## Time and size
These figures are measured, and not proved. The package is meant for policies of up to hundreds of
fields. A merge's work grows with the number of records times the size of the policy, which is its
fields, tie-breakers and preferred sources, however few fields each record has.

- 200,000 records of one field take about half a second, whether they're all different, all versions
  of one record or all without ids, and with or without dates, an as-of time, shelf lives and a pin.
  It can be nearer a second if they're all current versions of the pinned record.
- Two records of 100,000 fields take about half a second too, even if each field is pinned.
- 10,000 records under 10,000 rules take about 1.5 seconds, and 5,000 records under one group of
  5,000 fields take 3 GB.
- `origin_of` and `choice_for` search through the choices, so calling one for each of 100,000 fields
  takes about 20 seconds. To list every origin of so wide a record, loop over `choices`.
