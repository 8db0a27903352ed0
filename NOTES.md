# Notes

## Open questions about the spec
- Should a title with a line break and any comma be refused? If a stray quote opens in a title, and the next is in an earlier column of a row, the title takes in fewer commas than the limit and the header grows. Any later row is then refused for its count of cells. But a file of just `record,rule,holds,"# note` and `A,Files,",` is read as having no records, short of rule 17. Nothing is cleared, and it can't be told from a title of two lines, which the ticket allows.

## Rules that must always hold
1. No record is cleared too soon, whenever the events that haven't happened turn out to happen, and whichever day a year or a month stands for.
2. A record under hold is never cleared, whatever its dates say.
3. A later-of clause waits for all its branches. An earlier-of clause is settled only when no pending branch could come sooner.
4. Month ends, leap days and cutoffs never shorten the time that a record is kept.
5. A record that's certainly due, and has no hold, is cleared.
6. A misspelled name is an error that points to its line, and while there's an error no record is cleared.
7. Nothing in either file is lost on its way to a verdict: no branch of a rule, no scope or part of one, and no row, date, value or hold.
8. A waiting record lists every event that could change its date.
9. No verdict ever rests on an event, a lifting or a scope's range dated before 1901.
10. Putting `#` at the left margin of a statement's first line never silently changes what another statement means.
11. The report itself names every hold that's in force and covers none of its records, and warns of no other.
12. No record is cleared while a hold that's in force could cover it, whatever its blanks turn out to be, and whichever day a year or a month stands for.
13. Adding a scope never brings a record's disposal forward, and never changes the verdict of a record that's outside it.
14. A misspelled name or value, in a scope or a cell, is an error and never a smaller hold.
15. An event's cell that isn't blank, or a real day, month or year, is an error and never a guess.
16. A `#` that touches a word, away from the left margin and outside a comment, never silently shortens a statement.
17. A line break in a cell never silently hides a row, or joins two values or holds into one.
18. A DESTROY or KEEP record's reasoning never says "could come first".

## Other rules
- A hold doesn't stop the retention clock. It only suspends destruction, so a record whose time ran out during a hold is cleared on the day after the hold is lifted.
- An event with a future date hasn't happened, so the record waits as if the date were blank.
- An event's cell may be a year or a month, which counts as its last day for periods and cutoffs. Until that day the event hasn't happened, even once the year or month has begun.
- The reasoning says what a cell gave, if that was a year or a month.
- No line inside a branch that's marked "can't come sooner" is marked "could come first", at any depth and whatever the verdict.
- An event with a blank date can happen today at the soonest.
- A hold has no start date. It's in force from when it's in the schedule, whatever `--today` says.
- A hold has a colon after its name if it's lifted, and otherwise has none. Anything else is an error.
- If the schedule has any hold, the records file needs a `holds` column, even if each hold has a scope.
- A hold covers a record whose row names it, and one that's in, or may be in, any of its scopes. It acts the same either way, even once it's lifted.
- A record is outside a scope only if something known about it fails a condition. A blank field, or a date that's blank or after today, rules nothing out, even if the range ended long ago.
- A year or a month that has ended meets a scope's range if all its days are in it, and fails it if none is. Otherwise the event is "Not known", even if the last day is in the range.
- A record's holds are listed once each: those that its row names, and then the rest in the order of their `hold` statements.
- On standard error, a hold that covers no record gets the same warning whether or not it has a scope.
- A field's cell is blank if it has only semicolons. It may list a value twice.
- A name in quotes may run over indented lines. To quote a rule whose name has a `"`, write that twice.
- A scope may have `the` before a condition, and a closing full stop, as a rule may.
- If `sent` and `sent from 2015-01-01` are both events, `sent from 2015-01-01 through 2019-12-31` could mean either, and is a mistake.
- A range that ends before it starts is reported on the line of its last date.
- The warnings about holds that cover no record come in the schedule's order, with or without `--brief`, and change no verdict.
- An event that has no column hasn't happened, for any record.
- The records file needn't end with a line break.
- Every row has as many cells as the header. Blank rows are skipped, and a column with no title has to be empty.
- In a cell, a line break is anything that ends a line of the schedule, but only an LF adds to the line numbers. Columns with no title count toward the commas that could hide a row.
- A cell that could hide a row is reported in place of any other mistake in its row. In the header, the other titles' mistakes are listed too.
- A title, a record's name or its rule may run over the lines of a cell. An unknown name is reported on its row's first line, wherever its cell starts.
- Names that differ only in case, spacing or invisible characters are the same name, for records too. Control characters are invisible, and a name needs something that isn't.
- Names that only look alike, as with an en dash or a Cyrillic C in `C-101`, are different names.
- An event's or a field's name can't be `record`, `rule` or `holds`, start with `the`, end with a full stop, or contain a comma, a parenthesis, `and`, `after`, `cutoff`, `earlier` or `later`. A field and an event can't share a name. A hold's name can't contain `;`, and a value can't contain `"`, `;` or `#`. No other name in the schedule can contain `:` or `#`.
- In the schedule, a lone CR, a vertical tab and Unicode's line and paragraph breaks each end a line, and so a comment. So does a form feed, which doesn't add to the line numbers.
- The first line that would continue a statement past a comment at the left margin is a mistake, whether it's indented or starts with `)`. It's reported on its own line, in place of any other mistake in that statement's words.
- A `#` without its spaces is reported in the same way, even in quotes or on an indented line of its own, which counts as part of the statement above. A statement with both mistakes reports the earlier, or the `#` if they're on one line.
- A cutoff is an error unless the schedule defines the fiscal year. `February 28` means just that day, so in a leap year February 29 starts the next fiscal year.
- Periods are applied one at a time, so `1 month after 1 month after` may be later than `2 months after`.
- The limit of 1901 covers every event's column, every hold and every scope, even one that nothing uses. It doesn't cover ignored columns or `--today`.
- A date past 9999-12-31 is shown as "after 9999", and never arrives.
- Clauses and parentheses nest up to 1,000 levels in all, which keeps the stack from overflowing.
- Mistakes are reported in stages: the schedule's declarations, its rules, its scopes, the records' header, and then the rows. Each statement or row reports its first.
- Every mistake of a stage is listed, but only the first 100 get a "Did you mean".
