import ./dates { day }

fn verdict(closed: Str?, holds: [Hold], today: Str = "2027-01-06") -> Verdict {
  var dates = Dates()
  if closed is some(date) { dates["closed"] = calendar.Span.of_day(day(date)) }
  clause = Clause.after(calendar.Period { count: 1, unit: :year }, :event("closed"))
  decide(clause, dates, holds, day(today))
}

fn lifted(date: Str) -> Hold { Hold { name: "Acme", lifted: day(date) } }

test "a record is kept through its last day, and cleared on the next" {
  expect verdict("2026-01-05", []) == :destroy(day("2027-01-06"))
  expect verdict("2026-01-06", []) == :keep(day("2027-01-07"))
  expect verdict(none, []) == :waiting(day("2028-01-07"))
}

test "a date past the end of the calendar never arrives" {
  expect verdict("9999-12-31", [], today: "9999-12-31") == :keep(calendar.beyond)
  expect verdict(none, [], today: "9999-12-31") == :waiting(calendar.beyond)
  expect verdict("9998-12-30", [], today: "9999-12-31") == :destroy(day("9999-12-31"))
}

test "a hold covers a record through the day on which it's lifted" {
  expect verdict("2000-01-01", [Hold { name: "Acme", lifted: none }]) == :held
  expect verdict("2000-01-01", [lifted(each("2027-01-06", "2027-01-07", "9999-12-31"))]) == :held
  expect verdict("2000-01-01", [lifted("2027-01-05")]) == :destroy(day("2027-01-06"))
}

test "lifting one hold leaves the others" {
  expect verdict("2000-01-01", [lifted("2020-01-01"), Hold { name: "Tax", lifted: none }]) == :held
  expect verdict("2000-01-01", [lifted("2022-01-01"), lifted("2020-01-01")])
    == :destroy(day("2022-01-02"))
}

test "lifting a hold neither shortens nor extends a period that's still running" {
  expect verdict("2026-06-15", [lifted("2026-09-01")]) == :keep(day("2027-06-16"))
}
