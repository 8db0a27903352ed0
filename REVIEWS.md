# Reviews

Since these reviews, the slow refusal and gaps 4, 10, 11 and 16 have been mended, and the owner has
settled that a scope looks at the whole year or month (gap 9). Gap 3 now needs a space after its `#`.

## 2027-01-06, after years and months were added

**No bug found.**

### What was tried
- 1,500 random schedules with 60 records each, against a model written apart from the project's.
  They mixed nested clauses, month ends, leap days, cutoffs, years, months, scopes, holds lifted
  around today, and names with quotes, commas, `and`, `from` and `through`. Every verdict, date,
  awaited event, hold and warning agreed.
- About 50 odd date cells, odd and huge periods, both ends of the calendar, the limit on nesting, and
  12,000 damaged files. None caused a panic, or a verdict beside a mistake.
- Files that were doubled, empty, cut short, linked, piped or not UTF-8, the report as its own input,
  a full disk, and control characters in names.
- A million rows under 5,000 rules take 3 s and 525 MB. With 1,000 scopes and `--brief`, 11 s.

### Gaps, for the owner to decide
Each was seen in the built program, with `--today 2027-01-06` and, unless it says otherwise,
`keep until 7 years after created`. Each input is valid as it stands, so none is counted as a bug.

These can clear a record too soon, with exit code 0:
1. **A year that a spreadsheet turned into a date passes the limit of 1901.** A spreadsheet that counts
   days from 1900 takes `2024`, in a column of dates, as 1905-07-16. That cell gives DESTROY, where
   `2024` gives KEEP until 2032-01-01. Any recent year lands in 1905, and users now have a reason to
   type years. No spreadsheet was run here. Should such old dates get a warning?
2. **A file that's cut short loses more than README.md says.** A last cell of `Tax; Smith` cut to `Tax`,
   or `Sales; Legal` cut to `Sales`, frees the record from the hold Smith or its scope on Legal. A
   schedule can be cut too: `the later of created and closed` without its last line, `and audit`,
   turns WAITING into DESTROY. So can a scope, before `or "Sales"`. Should a file have to end with a
   line break, and a rule or a scope with a full stop?
3. **A scope's first line that's deleted, or commented out with an indented `#`, narrows the scope
   above.** Below, a Sales record from 2010 is freed from Smith. The only warning is that Jones covers
   nothing. Rule 10 refuses this just when the `#` is at the left margin.

       scope Smith: created from 2005-01-01
        #scope Jones: rule is "Files"
         and dept is "Legal"

4. **Ditto marks in a hand-written file join two rows.** The two `"` below make one valid CSV cell, in
   an ignored column. So A gets B's blank `holds` and is cleared, and B isn't in the report. Should a
   cell with a line break get a warning?

       record,rule,created,# location,holds
       A,Files,2010,",Smith
       B,Files,2010,",

5. **A second row for a held record is cleared if its name differs slightly.** NOTES.md names the case
   of `C-101` with an en dash. It's also so for `Box 1` and `Box1`, and for the Turkish `YILMAZ` and
   `Yılmaz`, though NOTES.md says that spacing and case don't count. A row that's "commented out" as
   `#A` is a record too, and is cleared while `A` is held.
6. **One blank cell hides the warning about a hold that covers nothing.** With `created from 2051-01-01`,
   a slip for 2015, a record from 2016 is cleared. If any other record has no `created` date, it may
   be in the scope, so there's no warning.
7. **A fiscal year's label can be read as a month.** `2011-12`, meant as 2011 to 2012, is December 2011,
   so 15 years after it gives DESTROY. The labels `2000-01` to `2011-12` were refused before the
   ticket, which asks for this form.

These keep a record longer:

8. **Rounding up at a month's end can add a whole fiscal year.** If that ends on June 30, `the cutoff of
   6 months after created` gives DESTROY since 2026-07-01 for `2025-12-30`. For `2025`, which is a
   day later, it gives KEEP until 2027-07-01, because six months after December 31 is July 1. Every
   year's cell counts from a 31st, so this is now common.
9. **A scope holds a year that may be in its range, or that hasn't ended.** `created through 2015-06-30`
   holds `2015`, which is the open question in NOTES.md. It also holds `2027`, no day of which is in
   the range.

## 2027-01-06, a second review, of what the first didn't try

**One bug found, a slow refusal. No wrong verdict was found.**

### What was tried
- 2,000 random schedules with 25 records each, against a new model of the whole report, with the
  reasoning, its marks and its scopes' line numbers. They had events such as `paid through` and
  `valid from`, statements broken over lines and comments, each of LF, CRLF and CR, and cells of
  several lines. Every report agreed, byte for byte.
- A misspelled event and a doubled record in each of those, and a scope's first line commented out
  at the margin in 300. Each mistake in a name was reported on its own line, and no scope's other
  lines joined the statement above.
- The 1,000 of those that had only full dates, against a build from before years and months. The
  output was the same, as the ticket asks.
- About 20 odd command lines, closed output, and the deepest rule on a 256 KB stack. None panicked.
- The local date in about 1,200 time zones, which agreed with `date`. `TZ=localtime`, and the 20
  `right/` zones that were looked at, are refused with advice to give `--today`.
- Large schedules: long titles, fields with many values, and many holds that cover nothing.

### The bug
**One misspelled value in 100 rows takes over a minute to refuse, if its field has many values.** A
field has to declare every value, so a large employer's `custodian` lists all its staff.

    awk 'BEGIN { print "event created\nrule Files: keep until 7 years after created"
      printf "field custodian: \"maria.newhire@example.org\""
      for (i = 0; i < 100000; i++) printf ",\n  \"firstname.surname%d@corp.example.com\"", i
      print "" }' > rules
    { echo record,rule,created,custodian
      seq 100 | sed 's/.*/R&,Files,2010,firstnane.surname7@corp.example.com/'; } > records
    tmp/main rules records

- **The right answer** is the 100 mistakes, in a second or so. With `firstname` spelled right, the
  report takes 0.15 s, and with one misspelled row, the refusal takes 0.8 s. README.md says that files
  full of unknown names are refused quickly, and test/mistakes.sh allows 30 s for 100,000 rows.
- **The program** gave the right messages, after 82 s. Smaller schedules show it too: 100 such rows
  took 12 s with 20,000 values, and 27 s with 5,000 rules whose 84-character titles were renumbered.

### Gaps, for the owner to decide
These go on from the nine above, with the same date and rule. The first five can clear a record too
soon, with exit code 0:

10. **Two values on two lines of a cell can be read as a third.** Say a field has `"Legal"`,
    `"Operations"` and `"Legal Operations"`. A cell with `Legal`, a line break and `Operations` is
    read as the last, so it's cleared under a scope on `"Legal"`. The warning that gap 4 asks about
    would catch this too.
11. **A `#` that's meant as "number" drops the rest of its line.** `the later of created and audit #2
    and closed` gives DESTROY while `closed` is blank, if `audit` is an event. And `scope Tax audit #2:`,
    with `all records` on the next line, goes to an old, lifted hold `Tax audit` if the new hold was
    never declared. Should a `#` just before a digit be refused?
12. **Indenting doesn't group.** With `created` in 2010 and `audit` in 2025, the rule below gives
    DESTROY, though it looks like seven years after both. README.md does say that a period covers
    only its own branch.

        keep until the later of
          7 years after created
            and audit

13. **Other stand-ins for "unknown" pass the limit of 1901.** `1970-01-01` and `1904-01-01`, which are
    day zero in Unix and in older Mac spreadsheets, both give DESTROY.
14. **A `--today` in the future makes planned dates count as facts.** With `2072-01-06`, a slip for 2027,
    a contract that's due to end on 2027-06-30 gets DESTROY, and only the closing line shows the date.
    If `--today` is given twice, the last one wins. Should a date past the computer's get a warning?

These change no verdict:

15. **Holds that cover nothing are slow.** A million rows, under 1,000 holds in force that each have a
    scope of two conditions and cover no row, take 130 s with `--brief`. If those holds are lifted,
    the same verdicts take 29 s. It isn't counted as a bug, since that's 20 times the size that the
    ticket on scopes asked for. At that size, it takes 6 s.
16. **A cleared record's reasoning can say "could come first".** Under `the earlier of 1 year after a and
    5 years after (the earlier of b and c)`, with only `a` given, as `2020`, the verdict is rightly
    DESTROY. But `b` and `c` each have that mark, below a branch that "can't come sooner". It's true of
    the inner clause alone, and an auditor may read it as a reason to wait.
