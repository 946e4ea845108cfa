# survivor

Builds one best record from several records that are known to describe the same thing. You rank the
sources, pick a strategy for each field, and group the fields that belong together. It returns the
combined record, with each value's origin, the runners-up and the reason for each choice.

Add it to a Stet program with `stet add PATH/TO/THIS/FOLDER data/survivor`.

```stet
import data/survivor { Field, Policy, Record, Rule, merge }

fn is_email(value: Str) -> Bool { value.count("@") == 1 }

fn main() {
  // The crm is trusted most. Billing and the shop are trusted equally.
  policy = Policy.new(sources: [["crm"], ["billing", "shop"]], rules: [
    Rule.field("name", :most_votes),
    Rule { fields: [Field { name: "email", is_valid: is_email }], strategy: :most_trusted },
    Rule.group(["street", "city"], :most_complete),
  ])

  merged = merge(policy, [
    Record { source: "crm", id: "17", values: Map.of_pairs([
      ("name", "A. Okafor"), ("email", "none"), ("city", "Leeds"),
    ]) },
    Record { source: "billing", id: "9", values: Map.of_pairs([
      ("name", "Ada Okafor"), ("email", "ada@mail.example"),
    ]) },
    Record { source: "shop", id: "377", values: Map.of_pairs([
      ("name", "Ada Okafor"), ("street", "8 Abbey Walk"), ("city", "York"),
    ]) },
  ])

  Console.print("{merged.values}")
  Console.print(merged.explain())
}
```
```text
Map { "name": "Ada Okafor", "email": "ada@mail.example", "street": "8 Abbey Walk", "city": "York" }
name: decided by most_votes
  chosen     "Ada Okafor" from billing/9, 2 votes
  agrees     "Ada Okafor" from shop/377
  runner-up  "A. Okafor" from crm/17, 1 vote (decided by most_votes)
email: uncontested
  chosen     "ada@mail.example" from billing/9, 1 vote
  rejected   "none" from crm/17 (email is invalid)
street, city: decided by most_complete
  chosen     "8 Abbey Walk", "York" from shop/377, 1 vote
  runner-up  -, "Leeds" from crm/17, 1 vote (decided by most_complete)
```

[demo/main.stet](demo/main.stet) is a longer example, with dates and the other options. Build it
with `stet build demo/main.stet -o tmp/demo`.

## Records
A `Record` has a `source`, an `id`, an optional `updated` time, and `values`, which maps the names
of fields to text. A field that's absent or blank has no value.

A value is *blank* if it has only whitespace, control characters (U+0000–001F and U+007F–009F) and
those that Unicode calls default-ignorable, such as direction marks, zero-width spaces and the soft
hyphen. [blank.stet](blank.stet) lists them. A value with any other character is kept exactly as
you gave it.

## Versions
Records that share a source and an id are versions of one record. One is *superseded* if the merge
has a version with a later date, and any date is later than none. Versions that share the latest
date, or that are all undated, are all current.

A superseded record never wins, supports or votes, even under `:oldest`. Each rule for which it has
a value rejects it with the fault `:superseded`, whatever else is wrong with it.

**A version is the whole record.** It supersedes the older ones for every rule, even where its own
values are absent, blank or invalid. So if your feed sends only the fields that changed, apply each
change to the version before it, and pass the complete record. Otherwise the fields that didn't
change are lost.

## Rules
A `Rule` chooses one field, or a group of fields. Each record's values for those fields are one
*candidate*, which wins or loses as a whole, gaps included.

| Strategy | The better candidate |
|-|-|
| `:most_trusted` | comes from a source in an earlier tier |
| `:newest`, `:oldest` | has the later, or the earlier, `updated`. Any date beats none |
| `:most_votes` | has more sources that agree with it, on every field of the group |
| `:most_complete` | has values for more of the group's fields |
| `:longest` | has more characters, not counting blank ones around a value |

| Option | What it does |
|-|-|
| A rule's `tie_breakers` | Strategies to try in turn after its own. The default is `[:most_trusted, :newest, :most_votes]`. If they all tie, the first by source and id wins, and the reason is `:tie` |
| A rule's `preferred_sources` | Trusts these sources above all others for this rule, the first of them most |
| A field's `is_valid` | A named function. If it's false for a value, that whole candidate is rejected |
| A field's `is_required` | Rejects a candidate that has other fields of the group, but not this one |
| A field's `key` | A named function, such as `unicode.name_key`. Values agree if their keys are equal. Without one, they have to be the same text. The winner keeps its own spelling |
| A policy's `ignored_fields` | Fields that records may have, but that the result leaves out |

`Policy.new` fails with a `PolicyError` if a source is ranked twice, a field is listed twice, a rule
has no fields, or a preferred source isn't ranked. `merge` fails with `NotInPolicy` if the records
have sources or fields that the policy doesn't mention, and lists them all.

## The result
| On a `Merged` | What it gives |
|-|-|
| `values` | The combined record. A field is left out if its rule has no winner, or the winner has a gap there |
| `origin_of(field)` | The source, id and date of the record that the value came from |
| `choices`, `choice_for(field)` | For each rule: its `winner`, the `reason`, the `supporters` that agree with the winner, the `runners_up` that don't, and what was `rejected` and why |
| `explain()` | All of the choices as text, as above. A record that has a date is shown with it, as in `crm/1 at 2026-03-01T00:00:00.000Z` |

## What's proved
These hold for any records and any `is_valid` and `key` functions, as long as yours return.

**The policy**
- `Policy.new` keeps exactly the rules, ranks and ignored fields that you give it. It refuses a
  policy if it has one of the four faults above, and accepts every other. Its error names a fault that
  the policy really has.
- `Rule.field` and `Rule.group` give the default tie-breakers and prefer no source. Their fields are
  optional, accept any value, and agree only with the same text.
- `merge` fails just when the records have a source or a field that the policy doesn't mention, and
  then lists exactly those, once each and in order.

**The values**
- No value is made up, and grouped fields come from the same record. For each rule, `values` has
  exactly the values and gaps of one input record, and that choice's `winner` names it as its origin.
  There are no other fields, and no value is blank.
- That record isn't superseded, and its values are valid and include the required ones. A rule is
  only left without a winner if there's no such record.
- `origin_of` gives an origin just for the fields that have a value. It names a record that gave
  that very value, and is the same across a group. `choice_for` finds the field's own choice.

**The choices**
- The winner beats every other valid candidate by your strategy, then your tie-breakers in turn, and
  then by source, id, date and values. The supporters and the runners-up are each best first.
- A runner-up's reason is the first of those steps that tells it from the winner. The choice's reason
  is that of its best runner-up, or else says that there was no contest or no candidate.
- Each supporter, runner-up and rejection has exactly the values of the record that it names, and
  every record that has a value for the rule is listed. Supporters agree with the winner, and
  runners-up don't.
- A superseded record is only ever a rejection, and its fault is `:superseded`. Any other rejection
  names the first field that's really at fault.
- A candidate's `votes` is the number of different sources that have a current, valid record which
  agrees with it, however many copies each one sent.

**Any call**
- Reordering the records, or passing one again, changes nothing in the result, down to the order of
  its fields. Nor does it change whether a merge is refused, or what the refusal lists.
- Adding or removing superseded records changes no value, and nothing in a choice but its
  rejections, as long as both merges succeed.
- Nothing in the package panics, unless one of your functions does or memory runs out.

The claims are on `Policy.new` and `merge`, and in [laws.stet](laws.stet). [merit.stet](merit.stet)
says what they mean by one candidate beating another, and [blank.stet](blank.stet) what they mean by
"blank". They take the meaning of a character from Stet's own libraries.

## What's only tested
- That no rejection is listed twice, and the order of the rejections. Generated merges are compared
  with a slow, separate model.
- That superseded records don't change the order of the fields in `values`.
- That your functions are never asked about a blank.
- The text of `explain` and of the errors. Generated reports are read back and compared with their
  choices, and each character that's unsafe to print is tried in every name and value.
- That a program with its own `is_valid` and `key` can add the package with no warning about panics,
  be released even under `must not panic`, and rely on the laws in its own proofs.
- Time and size. 200,000 records of one field take about half a second to merge, whether they're
  all different or all versions of one record. So do two records of 100,000 fields.

## Large policies
The package is meant for policies of up to hundreds of fields.

A merge's work grows with the number of records times the size of the policy, which is its fields,
tie-breakers and preferred sources, however few fields each record has. 10,000 records under 10,000
rules take about 3 seconds, and 5,000 under one group of 5,000 fields take 3 GB.

`origin_of` and `choice_for` search through the choices, so calling one for each of 100,000 fields
takes about 20 seconds. To list every origin of so wide a record, loop over `choices`.
