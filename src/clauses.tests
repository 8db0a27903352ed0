import ./dates { day }

fn years_after(count: u32, event: Str) -> Clause {
  :after(Period { count, unit: :year }, :event(event))
}

fn dates_of(dates: [(Str, Str)]) -> Dates {
  Map.of(dates, ((event, date)) => (Text(event), Span.of_day(day(date))))
}

fn assess(clause: Clause, dates: [(Str, Str)]) -> Finding {
  clause.assess(dates_of(dates), day("2027-01-06"))
}

fn awaited(clause: Clause, dates: [(Str, Str)]) -> Text {
  clause.awaited_events(dates_of(dates), day("2027-01-06")).join(" ")
}

fn settled(date: Str) -> Finding { Finding { day: day(date), is_settled: true } }
fn no_sooner_than(date: Str) -> Finding { Finding { day: day(date), is_settled: false } }

test "a later-of clause waits for all its branches" {
  clause = Clause.later_of([years_after(7, "end"), years_after(2, "audit")])
  expect assess(clause, [("end", "2010-05-01"), ("audit", "2016-05-01")]) == settled("2018-05-01")
  expect assess(clause, [("end", "2010-05-01")]) == no_sooner_than("2029-01-06")
  expect assess(clause, [("end", "2026-05-01")]) == no_sooner_than("2033-05-01")
}

test "an earlier-of clause is settled once no pending branch could come sooner" {
  clause = Clause.earlier_of([years_after(7, "end"), years_after(2, "audit")])
  expect assess(clause, [("end", "2022-01-05")]) == settled("2029-01-05")
  expect assess(clause, [("end", "2022-01-06")]) == settled("2029-01-06")
  expect assess(clause, [("end", "2022-01-07")]) == no_sooner_than("2029-01-06")
  expect assess(clause, []) == no_sooner_than("2029-01-06")
}

test "an event that's dated after today is pending, and could be brought forward" {
  expect assess(:event("end"), [("end", "2027-01-06")]) == settled("2027-01-06")
  expect assess(:event("end"), [("end", each("2027-01-07", "9999-12-31"))])
    == no_sooner_than("2027-01-06")
}

test "a pending branch is judged by all that's nested in it" {
  slow = Clause.later_of([years_after(10, "made"), :event("audit")])
  clause = Clause.earlier_of([years_after(7, "end"), slow])
  expect assess(clause, [("made", "2020-01-01"), ("end", "2021-01-01")]) == settled("2028-01-01")
  expect assess(clause, [("made", "2017-06-01"), ("end", "2021-01-01")])
    == no_sooner_than("2027-06-01")
}

test "a pending event is cut off at the end of this fiscal year at the soonest" {
  clause = Clause.cutoff(YearEnd { month: 6, day: 30 }, :event("end"))
  expect assess(clause, []) == no_sooner_than("2027-06-30")
  expect assess(clause, [("end", "2026-07-01")]) == settled("2027-06-30")
}

test "an event that couldn't come soon enough to matter isn't awaited" {
  branches: List<Clause> = [years_after(7, "end"), years_after(2, "audit"), years_after(9, "sale")]
  expect awaited(:earlier_of(branches), []) == "end audit sale"
  expect awaited(:earlier_of(branches), [("end", "2025-01-01")]) == "audit"
  expect awaited(:earlier_of(branches), [("end", "2020-01-01")]) == ""
  expect awaited(:earlier_of(branches), [("end", "2022-01-06")]) == ""  // The audit could only tie.
  expect awaited(:later_of(branches), [("end", "2025-01-01")]) == "audit sale"
}
