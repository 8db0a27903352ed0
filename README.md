# retain

Works out when records may be destroyed. It reads a retention schedule, written in a small
language, and a CSV file of records. For each record it prints a disposal date with its reasoning,
or what the record is waiting for. It changes no files.

    stet build -o tmp/retain
    tmp/retain examples/schedule.rules examples/records.csv --today 2027-01-06

Among the example's verdicts are these:

    C-102: WAITING for "audit". Soonest disposal date: 2029-01-07.
      Rule "Contracts" keeps it through:
      2029-01-06 or later  the later of
      2023-03-01             7 years (rounded up at a month's end) after
      2016-02-29               contract ends
      2029-01-06 or later    2 years after
      2027-01-06 or later      audit (hasn't happened)

    I-202: DESTROY. Disposal date: 2026-04-01.
      Rule "Invoices" keeps it through:
      2025-06-30           6 years after
      2019-06-30             the fiscal cutoff of
      2018-11-05               created
      Hold "Tax inquiry" was lifted on 2026-03-31.

The *disposal date* is the first day on which a record may be destroyed. A verdict is DESTROY if
that day has come, KEEP if it's known and still ahead, WAITING if it depends on an event that
hasn't happened, or ON HOLD.

Without `--today`, it uses the computer's local date. `--brief` leaves out the reasoning. If either
file has mistakes, it lists them by line, prints no verdicts and exits with 1:

    schedule.rules:13: unknown event "adit". Did you mean "audit"?

It exits with 2 for a bad command line or a file that can't be read.

## The schedule

    fiscal year ends June 30

    event created
    event contract ends
    event audit

    hold Smith v. Acme                     # in force
    hold Tax inquiry: lifted 2026-03-31    # in force through that day

    rule Invoices: keep until 6 years after the cutoff of created

    rule Contracts:
      keep until the later of seven years after the contract ends and two years after the audit.

A statement continues on indented lines, and `#` starts a comment. Case doesn't matter, and `the`
is optional. After `keep until` comes a clause, where A, B and C are clauses too:

| Clause | Its date |
|-|-|
| `contract ends` | The day of that event. |
| `7 years after A` | Also `months` and `days`. Numbers up to twenty can be words. |
| `the cutoff of A` | The end of the fiscal year that A is in. For a year that ends with February, write `February 29`. |
| `the later of A, B and C` | The latest of two or more. It waits for all of them. |
| `the earlier of A, B and C` | The earliest. It's settled once no pending branch could come sooner, even if its events happened today. |
| `(A)` | A later-of or earlier-of clause inside another needs parentheses. |

A period or a cutoff covers only its own branch. To count from the later of two events, write
`7 years after the later of A and B`.

At a month's end, the later reading wins. A day that the month lacks becomes the 1st of the next
month, so a year after 2024-02-29 is 2025-03-01. A period from a month's last day runs to a month's
last day, so six months after June 30 is December 31.

## The records

    record,rule,created,contract ends,audit,holds,# location
    C-102,Contracts,,2016-02-29,,,Box 12
    I-202,Invoices,2018-11-05,,,Tax inquiry,Box 3

The file is UTF-8 CSV. `record` is a unique name, `rule` names a rule, and `holds` lists the holds
that cover the record, separated by semicolons. A column whose title starts with `#` is ignored.
Each other column is an event, with dates as YYYY-MM-DD. An event hasn't happened if its date is
blank or after today.

## What's proved, and what's tested
These are proved of the decision, for any rule, dates and holds that it's given:
- A record is cleared exactly when each of its holds was lifted before today, and its time has run
  out whenever its pending events turn out to happen, or if they never do.
- A disposal date is the first day past both the rule's date and the holds, and no pending event
  can change it. A waiting record's rule can't allow disposal before its soonest date.
- A later-of clause waits for all its branches. An earlier-of clause is settled exactly when no
  pending branch could come sooner than a settled one.
- A waiting record is waiting for at least one event, and only for events that haven't happened.
- Periods and cutoffs give the dates described above, and a later start never gives an earlier end.

Reading the two files is only tested, and that includes catching misspellings and attaching each
hold to its records. So are finding today's date and wording the report. The tests compare the whole
command's verdicts with a separate, plain model's, on generated rules and records.
