// Periods and fiscal cutoffs. Where a month end or a leap day leaves a choice, the later day wins.
import time { Date }

// Stands for every day after 9999-12-31, where the calendar ends. It never arrives.
pub const beyond = 2_932_897

// A count of days from 1970-01-01.
pub type Day = Int where -719_528 <= it <= beyond

pub type Unit = day | month | year
pub data Period { count: u32, unit: Unit }

// The last day of each fiscal year. February 29 means the last day of February.
pub data YearEnd { month: time.Month, day: time.Day }

// The days that an event's cell may stand for: one day, or all of a month or a year.
pub data Span { first: Day, last: Day, unit: Unit } where first <= last

pub fn Span.of_day(day: Day) -> Span { Span { first: day, last: day, unit: :day } }

fn Span.between(first: Date, last: Date, unit: Unit) -> Span {
  Span { first: first.day_number(), last: last.day_number(), unit }
}

spec fn Span.runs(self, year: Int, first_month: Int, last_month: Int) -> Bool {
  Date.of(year, first_month, 1) is some(first)
    and Date.of(year, last_month, time.month_length(year, last_month)) is some(last)
    and @first == first.day_number()
    and @last == last.day_number()
}

// Whether the text is a real day, month or year, and the span has just its days.
pub spec fn Span.is_written_as(self, text: Str) -> Bool {
  match @unit {
    :day => Date.parse(text) is some(date) and @first == date.day_number() and @last == @first
    :month =>
      time.YearMonth.parse(text) is some(given) and @runs(given.year, given.month, given.month)
    :year => text.size == 4 and text.parse_digits(10) is some(year) and @runs(year, 1, 12)
  }
}

// Reads YYYY-MM-DD, YYYY-MM or YYYY. Returns none if the text is anything else.
pub fn Span.parse(text: Str) -> Span? {
  claim if result is some(span) { span.is_written_as(text) }
  claim every span: Span {
    if span.is_written_as(text) { result == span }
  }

  if Date.parse(text) is some(date) { return Span.of_day(date.day_number()) }
  if time.YearMonth.parse(text) is some(month) {
    return Span.between(month.first_day(), month.last_day(), :month)
  }

  if text.size != 4 { return none }
  year = try text.parse_digits(10)
  Span.between(try Date.of(year, 1, 1), try Date.of(year, 12, 31), :year)
}

// As its cell gave it.
pub fn Span.text(self) -> Text {
  date = Date.from_day_number(@last)
  match @unit {
    :day => "{date}"
    :month => "{date.year_month()}"
    :year => date.year.zero_pad(4)
  }
}

const earliest_year = 1901
pub const earliest_date: Text = "{earliest_year}-01-01"

// An older date in the user's files is a slip, or what a spreadsheet writes for "unknown".
pub fn is_believable(date: Date) -> Bool { date.year >= earliest_year }

pub fn day_text(day: Day) -> Text {
  if day == beyond { "after 9999" } else { "{Date.from_day_number(day)}" }
}

pub fn day_after(day: Day) -> Day {
  if day == beyond { beyond } else { day + 1 }
}

fn day_or_beyond(date: Date?) -> Day {
  if date is some(known) { known.day_number() } else { beyond }
}

fn is_month_end(date: Date) -> Bool { date.day == time.days_in_month(date.year, date.month) }

spec fn month_index(date: Date) -> Int { date.year * 12 + date.month }

spec fn runs_off_calendar(start: Date, months: Int) -> Bool {
  month_index(start) + months > 9999 * 12 + 12
}

// It's the same day of the month, or the last if the start was, or else the 1st of the next month.
spec fn is_months_after(end: Date, start: Date, months: Int) -> Bool {
  if month_index(end) == month_index(start) + months {
    end.day >= start.day
      and if start.day == time.month_length(start.year, start.month) {
        end.day == time.month_length(end.year, end.month)
      } else {
        end.day == start.day
      }
  } else {
    month_index(end) == month_index(start) + months + 1
      and end.day == 1
      and start.day > time.month_length(end.year, end.month - 1)
  }
}

// Returns none if the answer is past the end of the calendar.
fn months_after(start: Date, months: Size) -> Date? {
  claim (result is none) == runs_off_calendar(start, months)
  claim if result is some(end) { is_months_after(end, start, months) }

  end = try start.plus_months(months)
  if end.day < start.day { return Date.of(end.year, end.month + 1, 1) }
  if is_month_end(start) { end.year_month().last_day() } else { end }
}

// Returns the last day of a period that's counted from `start`.
pub fn Period.after(self, start: Day) -> Day {
  claim result >= start
  claim if @unit == :day { result == min(start + @count, beyond) }
  spec first = time.date_of_epoch_day(start)
  spec months = if @unit == :year { 12 * @count } else { @count }
  claim if @unit != :day and start < beyond {
    if result == beyond {
      runs_off_calendar(first, months)
    } else {
      is_months_after(time.date_of_epoch_day(result), first, months)
    }
  }

  if start == beyond { return beyond }
  date = Date.from_day_number(start)
  match @unit {
    :day => min(start + @count, beyond)
    :month => day_or_beyond(months_after(date, @count))
    :year => day_or_beyond(months_after(date, 12 * Int(@count)))
  }
}

pub fn Period.text(self) -> Text { Int(@count).with_noun(@unit.name, "{@unit.name}s") }

// Returns none if no year has such a day.
pub fn YearEnd.of(month: time.Month, day: Int) -> YearEnd? {
  leap_year = 2000
  date = try Date.of(leap_year, month, day)
  YearEnd { month, day: date.day }
}

spec fn ends_year(end: YearEnd, date: Date) -> Bool {
  date.month == end.month and date.day == min(end.day, time.month_length(date.year, date.month))
}

fn YearEnd.on_or_after(self, date: Date) -> Date? {
  has_passed = date.month > @month or date.month == @month and date.day > @day
  first = try Date.of(if has_passed { date.year + 1 } else { date.year }, @month, 1)
  first.with_day(@day)
}

// Moves a day to the end of its fiscal year.
pub fn YearEnd.cutoff(self, day: Day) -> Day {
  // It's the first year end that isn't before the day.
  claim result >= day
  claim result == beyond or ends_year(self, time.date_of_epoch_day(result))
  claim every other: Date {
    if ends_year(self, other) and time.epoch_day(other) >= day { result <= time.epoch_day(other) }
  }

  if day == beyond { return beyond }
  day_or_beyond(@on_or_after(Date.from_day_number(day)))
}

// A pending event's soonest day only gives a rule's soonest day because of these two lemmas.
pub proof fn later_start_never_ends_sooner(period: Period, first: Day, second: Day) {
  require first <= second

  claim period.after(first) <= period.after(second)
}

pub proof fn later_day_is_never_cut_off_sooner(end: YearEnd, first: Day, second: Day) {
  require first <= second

  claim end.cutoff(first) <= end.cutoff(second)
}
