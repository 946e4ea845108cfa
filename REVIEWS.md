# Reviews

## 2027-01-07, at 6f592bf: no bug found

### What I tried
- 60,000 random merges through a built caller, against a separate model written from the tickets and
  NOTES.md. They mixed pins, groups, versions, field dates, shelf lives, keys, blanks, ties, repeats
  and odd names. Every value, origin, report and refusal matched.
- The ticket's six cases, README.md's three examples, no records, no rules, dates a microsecond
  apart, and the earliest and latest dates that there are.
- 200,000 records with a pin, under each strategy and in five shapes: at most about half a second,
  and 1.5 seconds with ten pinned rules. Also their reports, a 10 MB value and a refusal of 200,000
  sources.
- A bad index and a panic, planted in a copy's report and error text. The prover caught both.

### For the owner to decide
None of these breaks a rule, but each could hurt a user. The sources are crm, billing and web, in
that order, and the strategy is `:most_trusted`.

1. **A pin loses to a shelf life** (open in NOTES.md). The phone lasts 365 days, as of 2027-01-01.
   crm/1 has 111 from 2026-12-01, and the pinned web/1 has 222 from 2020. The result is 111, with an
   unmet pin, though the user has just rung the customer. README.md's remedy, a new field date,
   works, but has two traps:
   - A date one second after the policy's as-of time puts all of web/1 in the future, so a name that
     only it had is lost too.
   - In a group, dating only the pinned field isn't enough. Each field that has a value needs one.
2. **Pinning one field of a group can empty another.** crm/1 has a street and "Leeds", and web/1 has
   only "York". With the city pinned to web/1, the result has no street, and no pin is unmet. Making
   the street required prevents it, and the pin is then unmet.
3. **A group's pins may name different records** (open in NOTES.md), and the reason can then mislead.
   With the street pinned to billing/1 and the city to web/1, billing/1 wins, "decided by
   most_trusted", though crm/1 is trusted more. Without the unmet pin, it's "decided by pin".
4. **A pin can't choose between undated versions.** If the pinned web/1 is passed with 333 and with
   222, then 222 wins because it sorts first, whichever is the correction. The reason admits a tie.
5. **Reports and errors don't escape zero-width characters.** A field called U+FEFF and "name", as
   from a CSV file's first header, is refused with what reads as `the policy doesn't mention the
   field "name"`. Likewise, "Ada" with U+200B after it beats "Ada", and the two look the same.
6. **A pin on an ignored field can fail the merge.** With "notes" ignored and pinned to fax/1, it's
   refused for the source. The ticket says both that such a source is refused and that such a pin
   does nothing.
7. **A wide group takes a lot of memory.** 20,000 records of one field each, under one group of 300
   fields, took 0.8 GB. The same fields as 300 rules took about a second for 200,000 records.
