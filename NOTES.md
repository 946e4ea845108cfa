# Notes

## Open questions about the spec
None.

## Rules that must always hold
1. No value is made up. Each one is exactly what the record named as its origin gave for that field,
   and none is blank.
2. Grouped fields always come from the same input record, and its gaps aren't filled from another.
3. Repeated copies from one source count as one vote.
4. The order of the inputs, or passing one again, never changes the result or a refusal, field dates
   and pins included.
5. A candidate never wins, supports or votes, even if it's pinned, when it's invalid, superseded or
   in the future, or is stale while its rule has a fresh one. A rule that has a valid candidate
   always has a winner, whatever its shelf life.
6. The winner is the best candidate by the pins, then the strategy and then the tie-breakers, and
   the reason that's given is the one that decided.
7. A choice lists every record that has a value for its rule, with that record's own values.
8. Adding or removing a record that's superseded or in the future changes nothing in a successful
   merge but its rejections.
9. A record with a blank id is never superseded, and never supersedes.
10. A rejection for being in the future gives a date that's after the as-of time.
11. In a successful merge, every pin on a field that a rule chooses is either followed or listed as
    unmet, and never both.
12. A pin changes no choice but the one that covers its field, and an unmet pin has no effect on who
    wins.
13. A policy keeps the rules and ranks that it was given.
14. No value or name can add a line to a report or an error, pass for another part of it, or put an
    unescaped blank character in it, other than a plain space.
15. A result that's saved as JSON and read back equals the original, and gives the same report.
16. No input makes the package panic, unless one of the caller's own functions does.
17. A merge of 200,000 records stays quick, in each of the shapes that README.md lists.

## Other rules that a user would notice
**Records and rules**
- A record whose group is rejected still competes for its other fields.
- A field's date may be later than its record's own. It can put the record in the future even if
  that field is absent, blank or ignored.
- `:longest` counts Unicode code points, added up over the fields of a group. Whitespace there is
  what Unicode calls White_Space, so a zero-width space or joiner adds no length.
- A source that a rule prefers twice keeps the earlier of its two places.
- Ids are compared as text, even blank ones. So "10" comes before "9" in a tie, and a pin to the id
  "" doesn't name a record whose id is " ".

**What a result lists, and in what order**
- A merge's `choices` are in the order of the policy's rules, and a choice's unmet pins are in the
  order of the rule's fields.
- Where dates settle a full tie, the older goes first, and no date goes before any date.
- Records that share a source and an id are listed separately if they differ in their own date, the
  rule's values, the candidate's date, whether they're in the future, or their `future_field`. If
  they differ only in their values, the report gives them the same name.
- Rejections are listed in the order that settles a full tie. Of those that are still level, one
  that isn't in the future goes first, and the rest go by their `future_field`: the earlier date
  first, and then by the field's name.

**Errors and reports**
- If a rule's shelf lives have several faults, a missing as-of time is reported first, then a
  negative shelf life, and then a source that isn't ranked.
- A source or a field that the policy doesn't mention is refused, even if the field is blank or
  the record is superseded or in the future. So is a pin's source, even if its field is ignored.
- A name is quoted unless it's made of ASCII letters, digits, `_`, `-` and `.`. A value always is.
  Whatever is unsafe to print is escaped. So are the joiners and variation selectors inside an emoji
  or a word, since they're blank.
