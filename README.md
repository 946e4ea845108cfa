# survivor

Builds one best record from several records that are known to describe the same thing. You rank the
sources, pick a strategy for each field, and group the fields that belong together. It returns the
combined record, with each value's origin, the runners-up and the reason for each choice.

Add it to a Stet program with `stet add PATH/TO/THIS/FOLDER data/survivor`.

```stet
import data/survivor { Field, Policy, Record, Rule, merge }

fn is_email(value: Str) -> Bool { value.count("@") == 1 }

fn main() {
  // The crm is trusted most. Billing and the shop are trusted equally.
  policy = Policy.new(sources: [["crm"], ["billing", "shop"]], rules: [
    Rule.field("name", :most_votes),
    Rule { fields: [Field { name: "email", is_valid: is_email }], strategy: :most_trusted },
    Rule.group(["street", "city"], :most_complete),
  ])

  merged = merge(policy, [
    Record { source: "crm", id: "17", values: Map.of_pairs([
      ("name", "A. Okafor"), ("email", "none"), ("city", "Leeds"),
    ]) },
    Record { source: "billing", id: "9", values: Map.of_pairs([
      ("name", "Ada Okafor"), ("email", "ada@mail.example"),
    ]) },
    Record { source: "shop", id: "377", values: Map.of_pairs([
      ("name", "Ada Okafor"), ("street", "8 Abbey Walk"), ("city", "York"),
    ]) },
  ])

  Console.print("{merged.values}")
  Console.print(merged.explain())
}
```
```text
Map { "name": "Ada Okafor", "email": "ada@mail.example", "street": "8 Abbey Walk", "city": "York" }
name: decided by most_votes
  chosen     "Ada Okafor" from billing/9, 2 votes
  agrees     "Ada Okafor" from shop/377
  runner-up  "A. Okafor" from crm/17, 1 vote (decided by most_votes)
email: uncontested
  chosen     "ada@mail.example" from billing/9, 1 vote
  rejected   "none" from crm/17 (email is invalid)
street, city: decided by most_complete
  chosen     "8 Abbey Walk", "York" from shop/377, 1 vote
  runner-up  -, "Leeds" from crm/17, 1 vote (decided by most_complete)
```

[demo/main.stet](demo/main.stet) is a longer example, with dates and the other options. Build it
with `stet build demo/main.stet -o tmp/demo`.

## Records
A `Record` has a `source`, an `id`, an optional `updated` time, and `values`, which maps the names
of fields to text. A field that's absent or blank has no value.

## Rules
A `Rule` chooses one field, or a group of fields. Each record's values for those fields are one
*candidate*, which wins or loses as a whole, gaps included.

| Strategy | The better candidate |
|-|-|
| `:most_trusted` | comes from a source in an earlier tier |
| `:newest`, `:oldest` | has the later, or the earlier, `updated`. Any date beats none |
| `:most_votes` | has more sources that agree with it, on every field of the group |
| `:most_complete` | has values for more of the group's fields |
| `:longest` | has more characters, not counting whitespace around a value |

| Option | What it does |
|-|-|
| A rule's `tie_breakers` | Strategies to try in turn after its own. The default is `[:most_trusted, :newest, :most_votes]`. If they all tie, the first by source and id wins, and the reason is `:tie` |
| A rule's `preferred_sources` | Trusts these sources above all others for this rule, the first of them most |
| A field's `is_valid` | A named function. If it's false for a value, that whole candidate is rejected |
| A field's `is_required` | Rejects a candidate that has other fields of the group, but not this one |
| A field's `key` | A named function, such as `unicode.name_key`. Values agree if their keys are equal. Without one, they have to be the same text. The winner keeps its own spelling |
| A policy's `ignored_fields` | Fields that records may have, but that the result leaves out |

`Policy.new` fails with a `PolicyError` if a source is ranked twice, a field is listed twice, a rule
has no fields, or a preferred source isn't ranked. `merge` fails with `NotInPolicy` if the records
have sources or fields that the policy doesn't mention, and lists them all.

## The result
| On a `Merged` | What it gives |
|-|-|
| `values` | The combined record. A field with no valid value is left out |
| `origin_of(field)` | The source, id and date of the record that the value came from |
| `choices`, `choice_for(field)` | For each rule: its `winner`, the `reason`, the `supporters` that agree with the winner, the `runners_up` that don't, and what was `rejected` and why |
| `explain()` | All of the choices as text, as above |

## What's proved
These hold for every merge that returns a result.
- No value is made up, and grouped fields come from the same record. For each rule, `values` has
  exactly the values and gaps of one input record, and that choice's `winner` names it as its origin.
  There are no other fields.
- That record's values are valid, and include the required ones. A rule is only left without a
  winner if no record has such values.
- A winner's `votes` is the number of different sources that have a valid candidate which agrees
  with it, however many copies each one sent.
- Reordering the records, or passing one again, changes nothing in the result, including its
  runners-up and reasons. This proof is checked with the package's own `is_valid` and `key`
  functions, while those above allow for any of yours.

## What's only tested
- That the winner is the best candidate by your strategy and tie-breakers, that the reasons, the
  supporters, the runners-up and the rejections are right, and that `origin_of` finds the right
  choice. Generated merges are compared with a slow, separate model.
- That `Policy.new` keeps your rules and ranks and refuses bad ones, the names that `NotInPolicy`
  lists, and the text of `explain`. These have example tests.
- Size. 200,000 records, or 100,000 fields, take about half a second to merge.

Indexes and arithmetic inside the package are checked at run time, where they aren't proved.
