# Reviews

## 2027-01-06, after years and months were added

**No bug found.**

### What was tried
- 1,500 random schedules with 60 records each, against a model written apart from the project's.
  They mixed nested clauses, month ends, leap days, cutoffs, years, months, scopes, holds lifted
  around today, and names with quotes, commas, `and`, `from` and `through`. Every verdict, date,
  awaited event, hold and warning agreed.
- About 50 odd date cells, odd and huge periods, both ends of the calendar, the limit on nesting, and
  12,000 damaged files. None caused a panic, or a verdict beside a mistake.
- Files that were doubled, empty, cut short, linked, piped or not UTF-8, the report as its own input,
  a full disk, and control characters in names.
- A million rows under 5,000 rules take 3 s and 525 MB. With 1,000 scopes and `--brief`, 11 s.

### Gaps, for the owner to decide
Each was seen in the built program, with `--today 2027-01-06` and, unless it says otherwise,
`keep until 7 years after created`. Each input is valid as it stands, so none is counted as a bug.

These can clear a record too soon, with exit code 0:
1. **A year that a spreadsheet turned into a date passes the limit of 1901.** A spreadsheet that counts
   days from 1900 takes `2024`, in a column of dates, as 1905-07-16. That cell gives DESTROY, where
   `2024` gives KEEP until 2032-01-01. Any recent year lands in 1905, and users now have a reason to
   type years. No spreadsheet was run here. Should such old dates get a warning?
2. **A file that's cut short loses more than README.md says.** A last cell of `Tax; Smith` cut to `Tax`,
   or `Sales; Legal` cut to `Sales`, frees the record from the hold Smith or its scope on Legal. A
   schedule can be cut too: `the later of created and closed` without its last line, `and audit`,
   turns WAITING into DESTROY. So can a scope, before `or "Sales"`. Should a file have to end with a
   line break, and a rule or a scope with a full stop?
3. **A scope's first line that's deleted, or commented out with an indented `#`, narrows the scope
   above.** Below, a Sales record from 2010 is freed from Smith. The only warning is that Jones covers
   nothing. Rule 10 refuses this just when the `#` is at the left margin.

       scope Smith: created from 2005-01-01
        #scope Jones: rule is "Files"
         and dept is "Legal"

4. **Ditto marks in a hand-written file join two rows.** The two `"` below make one valid CSV cell, in
   an ignored column. So A gets B's blank `holds` and is cleared, and B isn't in the report. Should a
   cell with a line break get a warning?

       record,rule,created,# location,holds
       A,Files,2010,",Smith
       B,Files,2010,",

5. **A second row for a held record is cleared if its name differs slightly.** NOTES.md names the case
   of `C-101` with an en dash. It's also so for `Box 1` and `Box1`, and for the Turkish `YILMAZ` and
   `Yılmaz`, though NOTES.md says that spacing and case don't count. A row that's "commented out" as
   `#A` is a record too, and is cleared while `A` is held.
6. **One blank cell hides the warning about a hold that covers nothing.** With `created from 2051-01-01`,
   a slip for 2015, a record from 2016 is cleared. If any other record has no `created` date, it may
   be in the scope, so there's no warning.
7. **A fiscal year's label can be read as a month.** `2011-12`, meant as 2011 to 2012, is December 2011,
   so 15 years after it gives DESTROY. The labels `2000-01` to `2011-12` were refused before the
   ticket, which asks for this form.

These keep a record longer:

8. **Rounding up at a month's end can add a whole fiscal year.** If that ends on June 30, `the cutoff of
   6 months after created` gives DESTROY since 2026-07-01 for `2025-12-30`. For `2025`, which is a
   day later, it gives KEEP until 2027-07-01, because six months after December 31 is July 1. Every
   year's cell counts from a 31st, so this is now common.
9. **A scope holds a year that may be in its range, or that hasn't ended.** `created through 2015-06-30`
   holds `2015`, which is the open question in NOTES.md. It also holds `2027`, no day of which is in
   the range.
