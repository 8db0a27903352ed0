# retain

`retain` is a command for records managers, which works out when each record may be destroyed. You
write your retention schedule in a small language, with rules such as "keep until the later of seven
years after the contract ends and two years after the audit", and list your records and their dates
in a CSV file. For each record, it prints a disposal date with its reasoning, or says what the
record is waiting for. It allows for fiscal cutoffs, legal holds and events that haven't happened,
and it changes no files. Read its [limits](#limits) before you destroy anything on its word.

## Running it
From this folder, build the program and run it on the example's schedule and records:

    stet build -o tmp/retain
    tmp/retain examples/schedule.rules examples/records.csv --today 2027-01-06 --brief

It prints a verdict for each record:

    C-101: DESTROY. Disposal date: 2025-03-16.
    C-102: WAITING for "audit". Soonest disposal date: 2029-01-07.
    C-103: ON HOLD. Waiting for "Smith v. Acme" to be lifted.
    I-201: KEEP. Disposal date: 2028-07-01.
    I-202: DESTROY. Disposal date: 2026-04-01.
    R-301: DESTROY. Disposal date: 2026-09-01.
    R-302: WAITING for "claim settled". Soonest disposal date: 2030-01-07.
    As of 2027-01-06: 3 to destroy, 1 to keep, 2 waiting, 1 on hold.

The *disposal date* is the first day on which a record may be destroyed. A verdict is DESTROY if
that day has come, KEEP if it's known and still ahead, WAITING if it depends on an event that
hasn't happened, or ON HOLD if a hold that's in force covers the record. A record is *cleared* if
its verdict is DESTROY.

Without `--today`, the program uses the computer's local date. Without `--brief`, it gives the
reasoning below each verdict, as it does for these two:

    C-102: WAITING for "audit". Soonest disposal date: 2029-01-07.
      Rule "Contracts" keeps it through:
      2029-01-06 or later  the later of
      2023-03-01             7 years (rounded up at a month's end) after
      2016-02-29               contract ends
      2029-01-06 or later    2 years after
      2027-01-06 or later      audit (hasn't happened)

    I-202: DESTROY. Disposal date: 2026-04-01.
      Rule "Invoices" keeps it through:
      2025-06-30           6 years after
      2019-06-30             the fiscal cutoff of
      2018-11-05               created
      Hold "Tax inquiry" was lifted on 2026-03-31.

A hold covers the records that name it, and those in its [scopes](#scopes). If one is in force and
covers none, its records may have been missed, so the report says so just above its closing `As of`
line:

    Warning: the hold "Smith v. Acme" is in force, but covers no record in this file.

Standard error gets a warning too. The exit code stays 0, since the hold may cover another file's
records.

If either file has mistakes, the program lists them by line, prints no verdicts and exits with 1:

    schedule.rules:13: unknown event "adit". Did you mean "audit"?

It exits with 2 for a bad command line, a file that can't be read or a report that can't be written.

## The schedule

    fiscal year ends June 30

    event created
    event contract ends
    event audit

    hold Smith v. Acme                     # in force
    hold Tax inquiry: lifted 2026-03-31    # in force through that day

    rule Invoices: keep until 6 years after the cutoff of created

    rule Contracts:
      keep until the later of seven years after the contract ends and two years after the audit.

A statement continues on indented lines, and `#` starts a comment. A comment at the left margin
can't sit between two lines of one statement, so indent it there. To comment out a statement, put
`#` at the left margin of each of its lines.

A name can't contain `#`. Away from the left margin, a line's first `#` needs white space before it,
and white space or the line's end after it, so `audit #2` and `audit# 2` are mistakes. A comment's
own text may contain anything.

Case doesn't matter, and `the` and a rule's closing full stop are optional. After `keep until` comes
a clause, where A, B and C are clauses too:

| Clause | Its date |
|-|-|
| `contract ends` | The day of that event. |
| `7 years after A` | Also `months` and `days`. Numbers up to twenty can be words. |
| `the cutoff of A` | The end of the fiscal year that A is in. For a year that ends with February, write `February 29`. |
| `the later of A, B and C` | The latest of two or more. It waits for all of them. |
| `the earlier of A, B and C` | The earliest. It's settled once no pending branch could come sooner, even if its events happened today. |
| `(A)` | A later-of or earlier-of clause inside another needs parentheses. |

A period or a cutoff covers only its own branch. To count from the later of two events, write
`7 years after the later of A and B`.

At a month's end, the later reading wins. A day that the month lacks becomes the 1st of the next
month, so a year after 2024-02-29 is 2025-03-01, and six months after December 31 is July 1.
Otherwise, a period from a month's last day runs to a month's last day, so six months after June 30
is December 31.

## Scopes
A scope says once, in the schedule, which records a hold covers:

    field department: "Sales", "Legal", "Research and Development"

    hold Smith v. Acme
    scope Smith v. Acme:
      rule is "Contracts" or "Invoices"
      and department is "Sales"
      and created from 2015-01-01 through 2019-12-31

`field` declares a column of the records file, and every value that it may have. A value can't
contain `"`, `;` or `#`. A scope is `all records`, or conditions joined by `and`, with at most one
for each column:

| Condition | It's met if |
|-|-|
| `rule is "A" or "B"` | The record has one of those rules. |
| `department is "A" or "B"` | The record's cell lists any of those values. |
| `created from DATE through DATE` | The event was on or between those days. Either half may be left out. |

A record is outside a scope only if something known about it fails a condition. A blank field, or a
date that's blank or after today, rules nothing out. A hold may have several scopes, and covers each
record that's in, or may be in, any of them, just as if its row named the hold. So filling in a
blank can free a record. Below the hold, the reasoning gives the first scope that the record is in,
or else the first that it may be in:

      Hold "Smith v. Acme" hasn't been lifted.
        May be in the scope on line 4. Not known: "department", "created".

An event that's given as [a year or a month](#the-records) fails a range only if all those days are
outside it. If just some are, it's "Not known". So a box labelled `2015` is held by
`created through 2015-06-30`, since it may be from March.

## The records

    record,rule,created,contract ends,audit,holds,# location
    C-102,Contracts,,2016-02-29,,,Box 12
    I-202,Invoices,2018-11-05,,,Tax inquiry,Box 3

The file is UTF-8 CSV. `record` is a unique name, `rule` names a rule, and `holds` lists any holds
on the record, separated by semicolons. It needn't list those whose scopes cover it. A field's cell
lists any number of its values in the same way, and a field with no column is blank. A column whose
title starts with `#` is ignored. Each other column is an event. An event hasn't happened if its
date is blank or after today. A date has one of three forms, which a file may mix:

| Cell | It counts as |
|-|-|
| A day, `2015-03-09` | That day. |
| A month, `2024-02` | Its last day, 2024-02-29. |
| A year, `2015` | Its last day, 2015-12-31. |

Periods and cutoffs run from that day, and until then the event hasn't happened. A [scope](#scopes)
looks at the whole year or month. The reasoning shows which dates were filled out:

      2015-12-31             created (given as 2015)
      2027-01-06 or later    audit (hasn't happened, expected 2027-03)

Any other form, such as `15`, `2015-3` or `201503`, is a mistake. Dates in the schedule, and
`--today`, are always written in full.

A date before 1901-01-01 is a mistake, here or in the schedule. Leave an unknown date blank, and
enter 1901-01-01 for an event that really is older.

Two stray quotes, such as ditto marks, make one cell of all that's between them. So a cell is a
mistake if it has a line break and also enough commas to hide a row: at least the number of columns
less one. That goes for any cell, even an ignored one or a title. A note of several lines with fewer
commas is fine.

In a field's cell or a `holds` cell, a line break inside a value or a hold's name is a mistake,
since two names could be read as a third. Separate them with semicolons. A line break before or
after a whole name, as after a semicolon, is fine.

## Limits
The program can't tell the slips below from what you meant. **Each can clear a record too soon.**

**Dates**
- A date that stands in for "unknown" is believed if it's from 1901 on. That includes 1970-01-01,
  and 1905-07-16, which a spreadsheet may make of `2024`.
- A fiscal year's label from `2000-01` to `2011-12` is read as a month, so `2011-12` is December
  2011.
- A `--today` in the future gives a forecast, in which the planned dates up to that day count as
  facts.

**The schedule**
- A schedule that's cut short may be accepted, as when a rule loses its last branch or a scope its
  last `or`.
- If you delete a statement's first line, or comment it out with an indented `# `, its other lines
  are left to the statement above.
- `audit # 2` is `audit` and a comment, so the rest of that line is ignored.
- Indenting doesn't group clauses. In `the later of 7 years after created and audit`, the seven
  years count only from `created`, however the lines are laid out.

**The records**
- The file needn't end with a line break, so one that's cut short may be accepted. If its last cell
  is a list, `Tax; Smith` may be read as just `Tax`, or as no holds or values at all. If it's a date,
  what's left may be read as a year or a month.
- `Box 1` and `Box1` are different records, so one may be cleared while the other is held. Names
  that only look alike are different too, as with an en dash or a Cyrillic C in `C-101`.
- A `#` doesn't comment out a row. `#A` is a record of its own.
- Stray quotes can escape the count of commas, and hide a row, if the first is in a title or in a
  row that's already short of cells. A title with a line break and too few commas is accepted.

**Holds**
- A record that only may be in a scope silences the warning about a hold that covers nothing. So one
  blank date can hide a slip such as `created from 2051-01-01` for 2015.

Two other limits never clear a record. Clauses and parentheses nest up to 1,000 levels in all, and a
deeper rule is a mistake. A date past 9999-12-31 is shown as "after 9999", and never arrives.

## What's proved, and what's tested
What's proved holds for every input, and `stet prove` checks it. What's only tested has been tried
on examples and generated inputs, by `stet test --scripts`.

An event is *pending* if its date is blank or after today, and a year or a month counts as its last
day. The proofs take it that a pending event happens today, later or never. If you later give it a
date in the past, the record may turn out to be due sooner than the report said.

**Proved of the decision,** for any rule, dates and holds:
- A record is cleared exactly when each of its holds was lifted before today, and its time has run
  out no matter when its pending events happen.
- A disposal date is the first day past both the rule's date and the holds, and no pending event
  can change it.
- A waiting record's soonest date is the one that it would get if its pending events all happened
  today. No later day for them gives a sooner one.
- A later-of clause waits for all its branches. An earlier-of clause is settled exactly when no
  pending branch could come sooner than a settled one.
- A waiting record waits for at least one event. It waits for every pending event in its rule,
  except in an earlier-of branch that can't come before a settled one. No other event can change
  its date.
- Periods and cutoffs give the dates described above, and a later start never gives an earlier end.
- A cleared record's time has run out whichever day a year or a month really stands for.

**Proved of scopes,** for any schedule and record:
- A record's holds are exactly those that its row names, and those with a scope that it's in or may
  be in.
- A record is on hold if its blanks, its future dates, or any day of a year or a month could put it
  in the scope of a hold that's in force.
- Adding a scope never brings a record's disposal forward, and never changes the verdict of a record
  that's outside it.

**Proved of any schedule that's accepted,** once it has been split into statements and words:
- Each statement takes effect, none overrides another, and no event, field, hold, rule or scope is
  made up.
- Every word of a rule is accounted for by the table above, so no branch, period or cutoff is lost,
  added or misplaced. A rule names only declared events.
- A field has just the values that it lists. Each scope goes to the hold that it names, and every
  word of it is accounted for, so no condition, name or date is lost or added. It names only
  declared rules, fields, values and events. Its ranges are in order, and have no date before 1901.
- A hold is lifted only if its statement has a colon, `lifted` and a date, and then on that date,
  which is never before 1901.

**Proved of any records file that's accepted,** once the CSV library has split it into cells:
- Blank rows are skipped. Each other row below the header becomes one record, in order, and no two
  records have the same name.
- A record has just its row's rule, holds, dates and values. Each date or value goes to the event or
  field in its column's title, and every rule, hold, event, field and value that's named was
  declared.
- An event's cell is blank, or is a real day, month or year, and is read as just those days. None is
  before 1901.

**Proved of the command:**
- No report is printed unless both files were accepted.
- Each record gets one verdict, from its own rule and dates and the holds that cover it, as of
  `--today` if that's given. The closing counts are those of the verdicts.
- The report's warnings are for exactly the holds that are in force and cover none of its records.

**Only tested:**
- The command line and the two files are read correctly, and the exit codes are as described.
- Valid files are accepted. The proofs would still hold if every file were refused.
- A month is written just as YYYY-MM, which is left to the date library.
- A schedule is split into the right statements and words, with its comments and indented lines.
  The number and unit of a period, and the day that ends the fiscal year, are read as written.
- A name in a scope ends where it should, and a quoted name is put back together from its words.
- `rule is "A"` in a scope matches no rule but A.
- Extra words after an event or the fiscal year are refused, such as a `hold` line that's indented
  by mistake. The proofs would still hold if those words were dropped.
- The program refuses a cutoff when there's no fiscal year, a scope with two conditions on one
  column, a value with a `"` or a `;`, and a field with an event's name.
- Commenting out a statement's first line at the left margin is refused, or changes no other
  statement.
- A `#` that touches a word is refused, and never shortens a statement.
- A cell with a line break and a row's commas is refused, and so is a line break inside a value or a
  hold's name.
- The right spellings count as the same name. The proofs use the program's own rule for that.
- An error has the right line, wording and suggestion. That an undeclared name is refused is proved.
- Verdicts, warnings and counts are worded and printed correctly, and so is the reasoning below each
  verdict. The warnings and a record's holds come in the right order.
- Without `--today`, the date is the computer's.

The tests generate schedules and records, write them out with statements and columns in any order
and in varied wording, and compare all of the command's output with that of a separate, plain
model. They also misspell a name anywhere in those files, and expect an error on its line.

The proofs are about runs that finish, and rely on the libraries that read CSV, dates and Unicode.
The limit on nesting is checked at run time, and test/large.sh runs the deepest rules.
test/mistakes.sh checks that large files full of unknown names are refused quickly, test/hints.sh
does the same for a hundred typos among 100,000 names of each kind, and test/scopes.sh runs half a
million records under a hundred scopes.
