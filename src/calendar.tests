import ./dates { day }

fn after(count: u32, unit: Unit, start: Str) -> Text {
  day_text(Period { count, unit }.after(day(start)))
}

test "a period ends on the same day of the month" {
  expect after(7, :year, "2019-03-15") == "2026-03-15"
  expect after(18, :month, "2019-08-15") == "2021-02-15"
  expect after(90, :day, "2023-12-15") == "2024-03-14"
  expect after(0, each(Unit.all), "2024-02-29") == "2024-02-29"
}

test "a day that the month lacks moves forward" {
  expect after(1, :year, "2024-02-29") == "2025-03-01"
  expect after(4, :year, "2024-02-29") == "2028-02-29"
  expect after(4, :year, "2096-02-29") == "2100-03-01"
  expect after(1, :month, each("2025-01-29", "2025-01-30", "2025-01-31")) == "2025-03-01"
  expect after(1, :month, "2025-05-31") == "2025-07-01"
}

test "a period from a month's last day runs to a month's last day" {
  expect after(6, :month, "2025-06-30") == "2025-12-31"
  expect after(1, :year, "2027-02-28") == "2028-02-29"
  expect after(4, :year, "2024-02-28") == "2028-02-28"
}

test "a period may run off the calendar" {
  expect after(1, :day, "9999-12-30") == "9999-12-31"
  expect after(each(1, 4_294_967_295), each(Unit.all), "9999-12-31") == "after 9999"
}

test "a year is never under 365 days, nor a month under 28" (start: time.DayNumber, count: u8) {
  expect Period { count, unit: :year }.after(start) >= min(start + 365 * Int(count), beyond)
  expect Period { count, unit: :month }.after(start) >= min(start + 28 * Int(count), beyond)
}

fn cutoff(month: time.Month, last_day: time.Day, date: Str) -> Text {
  day_text(YearEnd { month, day: last_day }.cutoff(day(date)))
}

test "a cutoff moves a date to the end of its fiscal year" {
  expect cutoff(6, 30, each("2024-07-01", "2025-01-01", "2025-06-30")) == "2025-06-30"
  expect cutoff(12, 31, each("2025-01-01", "2025-12-31")) == "2025-12-31"
  expect cutoff(4, 5, "2025-04-06") == "2026-04-05"
  expect cutoff(6, 30, "9999-07-01") == "after 9999"
}

test "a fiscal year may end in February" {
  expect cutoff(2, 29, each("2023-03-01", "2024-02-29")) == "2024-02-29"
  expect cutoff(2, 29, each("2024-03-01", "2025-02-28")) == "2025-02-28"
  expect cutoff(2, 28, "2024-02-29") == "2025-02-28"
  expect YearEnd.of(2, 29) is not none
  expect YearEnd.of(2, each(0, 30)) is none
}

fn span(first: Str, last: Str, unit: Unit) -> Span {
  Span { first: day(first), last: day(last), unit }
}

test "a day, a month or a year stands for all its days" {
  expect Span.parse("2015-03-09") == span("2015-03-09", "2015-03-09", :day)
  expect Span.parse("2015-12") == span("2015-12-01", "2015-12-31", :month)
  expect Span.parse("2024-02") == span("2024-02-01", "2024-02-29", :month)
  expect Span.parse("2100-02") == span("2100-02-01", "2100-02-28", :month)
  expect Span.parse("2015") == span("2015-01-01", "2015-12-31", :year)
  expect Span.parse("9999") == span("9999-01-01", "9999-12-31", :year)
}

test "each month and year is read, and is shown as it was given" {
  for year in 0..=9999 {
    for ending in [
      "", "-01", "-02", "-03", "-04", "-05", "-06", "-07", "-08", "-09", "-10", "-11", "-12",
    ] {
      text = year.zero_pad(4) + ending
      expect Span.parse(text)?.text() == text
    }
  }
}

test "a date with one slip is refused, or is read as just what it then says" {
  date = each("2015", "2015-03", "2015-03-09")
  for at in 0..=date.size {
    for byte in 0..128 {
      (before, slip) = (date[..at], Char(u8(byte)))
      rest = date[min(at + 1, date.size)..]
      for text in [before + rest, "{before}{slip}{rest}", "{before}{slip}{date[at..]}"] {
        if Span.parse(text) is some(read) { expect read.text() == text }
      }
    }
  }
}
