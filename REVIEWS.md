# Reviews

## 2027-01-07, at 6f592bf: no bug found

### What I tried
- 60,000 random merges through a built caller, against a separate model written from the tickets and
  NOTES.md. They mixed pins, groups, versions, field dates, shelf lives, keys, blanks, ties, repeats
  and odd names. Every value, origin, report and refusal matched.
- The ticket's six cases, README.md's three examples, no records, no rules, dates a microsecond
  apart, and the earliest and latest dates that there are.
- 200,000 records with a pin, under each strategy and in five shapes: at most about half a second,
  and 1.5 seconds with ten pinned rules. Also their reports, a 10 MB value and a refusal of 200,000
  sources.
- A bad index and a panic, planted in a copy's report and error text. The prover caught both.

### For the owner to decide
None of these breaks a rule, but each could hurt a user. The sources are crm, billing and web, in
that order, and the strategy is `:most_trusted`.

1. **A pin loses to a shelf life** (open in NOTES.md). The phone lasts 365 days, as of 2027-01-01.
   crm/1 has 111 from 2026-12-01, and the pinned web/1 has 222 from 2020. The result is 111, with an
   unmet pin, though the user has just rung the customer. README.md's remedy, a new field date,
   works, but has two traps:
   - A date one second after the policy's as-of time puts all of web/1 in the future, so a name that
     only it had is lost too.
   - In a group, dating only the pinned field isn't enough. Each field that has a value needs one.
2. **Pinning one field of a group can empty another.** crm/1 has a street and "Leeds", and web/1 has
   only "York". With the city pinned to web/1, the result has no street, and no pin is unmet. Making
   the street required prevents it, and the pin is then unmet.
3. **A group's pins may name different records** (open in NOTES.md), and the reason can then mislead.
   With the street pinned to billing/1 and the city to web/1, billing/1 wins, "decided by
   most_trusted", though crm/1 is trusted more. Without the unmet pin, it's "decided by pin".
4. **A pin can't choose between undated versions.** If the pinned web/1 is passed with 333 and with
   222, then 222 wins because it sorts first, whichever is the correction. The reason admits a tie.
5. **Reports and errors don't escape zero-width characters.** A field called U+FEFF and "name", as
   from a CSV file's first header, is refused with what reads as `the policy doesn't mention the
   field "name"`. Likewise, "Ada" with U+200B after it beats "Ada", and the two look the same.
6. **A pin on an ignored field can fail the merge.** With "notes" ignored and pinned to fax/1, it's
   refused for the source. The ticket says both that such a source is refused and that such a pin
   does nothing.
7. **A wide group takes a lot of memory.** 20,000 records of one field each, under one group of 300
   fields, took 0.8 GB. The same fields as 300 rules took about a second for 200,000 records.

## 2027-01-07, at 2936913: no bug found

### What I tried
The first review compared merges with a model, so I looked at the package from an importer's side,
and at rules that meet badly.
- A new program that adds the package: pins and records saved as JSON and read back, `is_valid` and
  `key` with bound arguments, one that panics in an isolated task, and `stet prove deps`.
- One policy shared by 100,000 merges on four cores, which matched the same merges run in turn. A
  million merges and refusals in one process, whose memory stayed at 13 MB.
- The tests in tests/ as JavaScript, as Wasm and optimized, and `stet release` of a clean copy.
- Every Unicode character, as a value and as an id. Just those in the ticket's list, control
  characters and whitespace were blank, and another JSON reader got each one back from the report.
- 200,000 records in shapes meant to upset a sort or a hash: reversed, sawtooth, all alike, 2 KB
  values that differ only in the middle, long padding, and a group of 18 flags. Each merge took
  under 4 seconds. With 20 filled fields it took 6.5 seconds and 2 GB.
- The costs that README.md and NOTES.md own up to: a feed of changed fields, a version dated 9999, a
  source that votes for two values, and a rule that prefers 100,000 sources (25 seconds). Each is as
  described. The tickets settle them, so they aren't listed below.

### For the owner to decide
None of these breaks a rule, but each could hurt a user. The numbers go on from the first review's,
and the sources and the strategy are the same unless I say otherwise.

8. **A pin can insist on the very number that was just corrected.** The as-of time is 2027-01-01,
   and the phone is pinned to web/1. It had 222 on 2026-06-01, and was corrected to 333 one second
   after the as-of time. crm/1 has 333 too. The result is 222, "decided by pin", with no unmet pin
   and no stale mark. Only the list of rejections shows it. A program that makes its policy once, at
   startup, would do this with every later correction.
9. **A field date can reject a record, and the report doesn't show which.** crm/1, dated 2020-01-01,
   has "Ada" and 111, and dates its phone 2026-06-01. As of 2025 the result is empty, and the name's
   line is `rejected   "Ada" from crm/1 at 2020-01-01T00:00:00.000Z (in the future)`. If the date is
   an ignored field's, no line shows it. Before the phone was confirmed, the same merge gave "Ada"
   and 111. So "the result as it stood then" needs the earlier copy of the record to be kept.
10. **An erased value comes back if both versions have the same date,** as in an export that gives
    only the day. crm/1 has "Ada" and 111, and another version of that date has only "Ada". The
    phone is 111, "uncontested", and nothing in the report hints at the second version.
11. **A fresh part of a group beats a stale whole,** even under `:most_complete`. The address lasts
    365 days, as of 2027-01-01. crm/1 has "4 Mill Lane" and "Leeds" from 2025-12-01, and web/1 has
    only "Leeds" from 2026-12-01. The result has no street, and is "uncontested" and unmarked.
    Making the street required prevents it.
12. **Records with an empty id are versions of each other.** Two web forms have the id "". One from
    June has a phone, and one from July has only a name. The phone is lost as superseded. README.md
    doesn't say what id to give a record that has none.
13. **Values whose key is empty all agree.** The phone is chosen by `:most_votes`, with a key that
    keeps the digits. crm/1 has 111, billing/1 has "n/a" and web/1 has "unknown". "n/a" wins with 2
    votes. It takes an `is_valid` as well to keep them out.
14. **`:longest` counts invisible characters inside a value.** web/1's "Ann", with a soft hyphen
    between each two letters, beats crm/1's "Anna". So does a run of spaces: "R.", five spaces and
    "O" beats "Renée".
15. **An importer can't save a result as JSON directly.** `is Json` is refused on a type that holds
    a `Merged`, a `Choice` or an `Origin`, so whoever stores origins has to copy them into a type of
    their own. Pins and records can be saved as they are.
