# Notes

## Rules that must always hold
1. No record is cleared too soon, whenever the events that haven't happened turn out to happen, and whichever day a year or a month stands for. Month ends, leap days and cutoffs never shorten the time that it's kept.
2. No record is cleared while a hold that's in force covers it or could cover it, whatever its dates say, whatever its blanks turn out to be, and whichever day a year or a month stands for.
3. A record that's certainly due, and has no hold, is cleared.
4. A later-of clause waits for all its branches. An earlier-of clause is settled only when no pending branch could come sooner.
5. A waiting record lists every event that could change its date.
6. A DESTROY or KEEP record's reasoning never says "could come first".
7. Adding a scope never brings a record's disposal forward, and never changes the verdict of a record that's outside it.
8. The report itself names every hold that's in force and covers none of its records, and warns of no other.
9. A misspelled name or value, in either file, is an error that points to its line, and never a smaller hold. While there's an error, no record is cleared.
10. An event's cell that isn't blank, or a real day, month or year, is an error and never a guess.
11. No verdict ever rests on an event, a lifting or a scope's range dated before 1901.
12. Nothing in either file is lost on its way to a verdict: no branch of a rule, no scope or part of one, and no row, date, value or hold. So a line break in a cell never silently joins two values or holds into one, or hides a row, apart from the stray quotes in README.md's limits.
13. A `#` never silently shortens a statement if it touches a word, away from the left margin and outside a comment. One that's put at the left margin of a statement's first line never silently changes what another statement means.

## Other rules

### Dates
- An event that has no column hasn't happened, for any record.
- Periods are applied one at a time, so `1 month after 1 month after` may be later than `2 months after`.
- A cutoff is an error unless the schedule defines the fiscal year. `February 28` means just that day, so in a leap year February 29 starts the next fiscal year.
- The limit of 1901 covers every event's column, every hold and every scope, even one that nothing uses. It doesn't cover ignored columns or `--today`.

### Holds and scopes
- A hold doesn't stop the retention clock. It only suspends destruction, so a record whose time ran out during a hold is cleared on the day after the hold is lifted.
- A hold has no start date. It's in force from when it's in the schedule, whatever `--today` says.
- A hold has a colon after its name if it's lifted, and otherwise has none. Anything else is an error.
- If the schedule has any hold, the records file needs a `holds` column, even if each hold has a scope.
- A scope may have `the` before a condition, and a closing full stop, as a rule may.
- If `sent` and `sent from 2015-01-01` are both events, `sent from 2015-01-01 through 2019-12-31` could mean either, and is a mistake.

### Names
- Names that differ only in case, in invisible characters or in the amount of space around their words are the same name, for records too. Control characters are invisible, and a name needs something that isn't.
- An event's or a field's name can't be `record`, `rule` or `holds`, start with `the`, end with a full stop, or contain a comma, a parenthesis, `and`, `after`, `cutoff`, `earlier` or `later`. A field and an event can't share a name. A hold's name can't contain `;`. No name in the schedule but a value can contain `:`.
- A name in quotes may run over indented lines. To quote a rule whose name has a `"`, write that twice.

### Lines, rows and cells
- In the schedule, a lone CR, a vertical tab and Unicode's line and paragraph breaks each end a line, and so a comment. So does a form feed, which doesn't add to the line numbers. All of them are line breaks in a cell too, where only an LF adds to the line numbers.
- A schedule may start with one byte order mark, or two.
- A title, a record's name or its rule may run over the lines of a cell.
- Every row has as many cells as the header. A column with no title has to be empty, and counts toward the commas that could hide a row.
- A field's cell is blank if it has only semicolons. It may list a value twice.

### The report
- A record's holds are listed once each: those that its row names, and then the rest in the order of their `hold` statements.
- No line inside a branch that's marked "can't come sooner" is marked "could come first", at any depth and whatever the verdict.
- The warnings about holds that cover no record come in the schedule's order, with or without `--brief`, and change no verdict.

### Mistakes
- Mistakes are reported in stages: the schedule's declarations, its rules, its scopes, the records' header, and then the rows. Each statement or row reports its first. Every mistake of a stage is listed, but only the first 100 get a "Did you mean".
- A line is bad if it has a `#` without its spaces, even in quotes, or would continue a statement past a comment at the left margin, whether it's indented or starts with `)`. An indented line with only such a `#` and its text counts as part of the statement above. A statement's first bad line is reported in place of any mistake in its words, and for the `#` if it's bad in both ways. But a missing keyword is reported in place of a bad line with a later number.
- A range that ends before it starts is reported on the line of its last date.
- A cell that could hide a row is reported in place of any other mistake in its row. In the header, the other titles' mistakes are listed too.
- A line break that's refused is reported on the line where its cell starts, and in place of an unknown name in that cell. Any other mistake in a row is reported on the row's first line.
