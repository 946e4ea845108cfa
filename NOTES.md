# Notes

## Open questions about the spec
None.

## Rules that must always hold
1. No value is made up. Each one is exactly what the record named as its origin gave for that field.
2. Grouped fields always come from the same input record, and its gaps aren't filled from another.
3. Repeated copies from one source count as one vote.
4. The order of the inputs, or passing one again, never changes the result or a refusal, field dates
   and pins included.
5. An invalid value, a superseded record or one that's in the future never wins, supports or votes,
   and a rule only has no winner if it has no other candidate.
6. The winner is the best candidate by my pins, then my strategy and then my tie-breakers, and the
   reason that I'm given is the one that decided.
7. A choice lists every record that has a value for its rule, with that record's own values.
8. A policy keeps the rules and ranks that it was given.
9. No input makes the package panic, unless one of my own functions does.
10. No value or name can add a line to a report or an error, or pass for another part of it.
11. No blank value is ever in the combined record. README.md says which characters are blank.
12. Adding or removing a superseded record changes nothing in a successful merge but its rejections.
13. Nor does adding or removing a record that's in the future.
14. A stale value never wins, supports or votes while its rule has a fresh one, and a shelf life
    never costs a rule its winner.
15. In a successful merge, every pin on a field that a rule chooses is either followed or listed as
    unmet, and never both.
16. A pin changes no choice but the one that covers its field.
17. An unmet pin has no effect on who wins.
18. A record with a blank id is never superseded, and never supersedes.
19. A rejection for being in the future gives a date that's after the as-of time.
20. No report or error has an unescaped blank character, but plain spaces and the ends of its lines.
21. A result that's saved as JSON and read back equals the original, and gives the same report.
22. A pin never brings back a value that's invalid, or that's stale while its rule has a fresh one.

## Other rules that a user would notice
- A source whose current records differ has one vote for each different value.
- A partly invalid group is rejected whole, and the record's other fields still compete.
- Without an as-of time, every date is believed, since the package has no clock. A version that's
  dated far ahead then supersedes the others.
- A field's date may be later than its record's own.
- A field's date can put a record in the future even if that field is absent, blank or ignored.
- Policies of hundreds of fields are enough, but many records must stay quick: 200,000, whether
  they're all versions of one record, all different or all without ids, and with or without dates,
  shelf lives and pins.
- A merge's `choices` are in the order of the policy's rules.
- A record that has no value for any of a rule's fields isn't listed in that rule's choice.
- Rejections are listed in the order that settles a full tie, which is given below.
- A rejection gives one fault, the first of these: the record is in the future, it's superseded,
  the first of the group's fields that's invalid or missing, or the candidate is stale.
- If a rule's shelf lives have several faults, a missing as-of time is reported first, then a
  negative shelf life, and then a source that isn't ranked.
- `:longest` counts Unicode code points, added up over the fields of a group. Whitespace there is
  what Unicode calls White_Space, so a zero-width space or joiner adds no length.
- A source that a rule prefers twice keeps the earlier of its two places.
- A full tie is settled by comparing sources and then ids as text, so "10" comes before "9", and
  then values, and then the candidates' dates. Among rejections, versions of one record go by their
  own dates before their values. The older date goes first, with no date before any date.
- Records that share a source and an id are listed separately if they differ in their own date, the
  rule's values or the candidate's date. So are two of which only one is in the future, and that one
  is listed second. If they differ only in their values, the report gives them the same name.
- Rejections that differ only in their `future_field` are listed separately, the earlier date first,
  and then by the field's name.
- In a report or an error, a name is quoted unless it's made of ASCII letters, digits, `_`, `-` and
  `.`. A value always is. Quoted text is a JSON string, with whatever is unsafe to print escaped.
  So are the joiners and variation selectors inside an emoji or a word, since they're blank.
- A source or a field that the policy doesn't mention is refused, even if the field is blank or
  the record is superseded or in the future. So is a pin's source, even if its field is ignored.
- A group's pins may name different records. One record still wins, and the pins that it doesn't
  meet are unmet.
- A candidate that meets more of its rule's pins goes ahead of one that meets fewer, among the
  supporters and the runners-up too. Those that meet as many keep their order, and the reason
  between them is the usual one. That settles a group whose pins name different records, and a
  pinned record that has several current versions.
- Blank ids are still compared as text, so a pin to the id "" doesn't name a record whose id is " ".
- A choice lists its unmet pins in the order of the rule's fields.
