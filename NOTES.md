# Notes

## Open questions about the spec
- **Does a hold stop the retention clock?** We assume not. It only suspends destruction, so a record whose time ran out during a hold is cleared on the day after the hold is lifted.
- **Has an event with a future date happened?** We assume not. A contract that's due to end in 2030 may be extended or ended early, so the record waits as if the date were blank.
- **Can a blank date hide an event that happened long ago?** We assume not, so a pending event can come today at the soonest. If one is entered late, the record was kept too long, and never too briefly.

## Rules that must always hold
1. No record is cleared too soon, whenever the events that haven't happened turn out to happen.
2. A record under hold is never cleared, whatever its dates say.
3. A later-of clause waits for all its branches. An earlier-of clause is settled only when no pending branch could come sooner.
4. Month ends, leap days and cutoffs never shorten the time that a record is kept.
5. A record that's certainly due, and has no hold, is cleared.
6. A misspelled name is an error that points to its line, and while there's an error no record is cleared.
