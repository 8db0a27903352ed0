// A slow, plain version of the program, written from SPEC.md, README.md and the tickets. It calls
// none of the program's code, and turns the calendar's pages one day at a time.

// (year, month, day), which compare in order of time.
pub type Date = (Int, Int, Int)

fn month_length(year: Int, month: Int) -> Int {
  is_leap = year % 4 == 0 and (year % 100 != 0 or year % 400 == 0)
  [31, if is_leap { 29 } else { 28 }, 31, 30, 31, 30, 31, 31, 30, 31, 30, 31][month - 1]
}

fn next_day(date: Date) -> Date {
  (year, month, day) = date
  if day < month_length(year, month) { return (year, month, day + 1) }
  if month < 12 { (year, month + 1, 1) } else { (year + 1, 1, 1) }
}

fn days_after(start: Date, count: Int) -> Date {
  var date = start
  for _ in 0..count { date = next_day(date) }
  date
}

fn months_after(start: Date, count: Int) -> Date {
  var year = start.0, month = start.1
  for _ in 0..count {
    (year, month, _) = next_day((year, month, month_length(year, month)))
  }

  last_day = if next_day(start).2 == 1 { max(start.2, month_length(year, month)) } else { start.2 }
  var date = start
  while date < (year, month, last_day) { date = next_day(date) }
  date
}

pub table FiscalYear | text: Str     | last_day: (Int, Int) {
  june               | "June 30"     | (6, 30)
  calendar           | "December 31" | (12, 31)
  british            | "5 April"     | (4, 5)
  february           | "February 29" | (2, 29)
}

fn cutoff(start: Date, fiscal_year: FiscalYear) -> Date {
  (month, day) = fiscal_year.last_day
  var date = start
  while date != (date.0, month, min(day, month_length(date.0, month))) { date = next_day(date) }
  date
}

// Few days, close together, so that ties and month ends are common.
pub table When    | date: Date {
  leap_day        | (2024, 2, 29)
  long_month_end  | (2025, 1, 31)
  short_month_end | (2025, 2, 28)
  year_end        | (2025, 6, 30)
  year_start      | (2025, 7, 1)
  next_day        | (2025, 7, 2)
  a_month_on      | (2025, 8, 1)
  a_year_on       | (2026, 7, 1)
  years_on        | (2029, 12, 31)
}

pub fn text(date: Date) -> Text {
  "{date.0.zero_pad(4)}-{date.1.zero_pad(2)}-{date.2.zero_pad(2)}"
}

type Label = month | year

// An event's cell gives the day in full, unless it has a label with only its month or its year.
pub data Cell { when: When, label: Label? }

pub fn Cell.text(self) -> Text {
  full = text(@when.date)
  match @label {
    none => full
    some(:month) => full[..7]
    some(:year) => full[..4]
  }
}

// Each day that it could stand for, in order.
fn Cell.days(self) -> List<Date> {
  (year, month, _) = @when.date
  label = @label else return [@when.date]
  var days = List<Date>(), date = (year, 1, 1)
  while date.0 == year {
    if label == :year or date.1 == month { days.push(date) }
    date = next_day(date)
  }

  days
}

fn Cell.last_day(self) -> Date { @days().last() else panic("a cell has a day") }

pub table Event | title: Str {
  opened        | "opened"
  closed        | "contract ends"
  audit         | "audit"
}

pub const hold_names: List<Text> = ["Smith v. Acme, Inc.", "Tax inquiry"]

pub type Count = Int where 0 <= it <= 3

pub type Rule =
  | event(Event)
  | days(Count, Rule)
  | months(Count, Rule)
  | years(Count, Rule)
  | cutoff(Rule)
  | later(Rule, Rule, Rule?)
  | earlier(Rule, Rule, Rule?)

pub fn listed(a: Rule, b: Rule, c: Rule?) -> List<Rule> {
  if c is some(third) { [a, b, third] } else { [a, b] }
}

pub fn Rule.text(self) -> Text {
  match self {
    :event(event) => event.title
    :days(count, start) => "{count} days after {start.text()}"
    :months(count, start) => "{count} months after {start.text()}"
    :years(count, start) => "{count} years after {start.text()}"
    :cutoff(start) => "the cutoff of {start.text()}"
    :later(a, b, c) => "(the later of {listed(a, b, c).map(rule => rule.text()).join(" and ")})"
    :earlier(a, b, c) => "(the earlier of {listed(a, b, c).map(rule => rule.text()).join(",\n  ")})"
  }
}

pub type HoldState = absent | open | lifted(When)

pub data Case { fiscal_year: FiscalYear, today: When, events: [Cell?; 3], holds: [HoldState; 2] }

// A schedule in which R is the rule.
pub fn Case.rules_text(self, rule: Rule) -> Text {
  var source = "fiscal year ends {@fiscal_year.text}\nrule R: keep until {rule.text()}\n"
  for event in Event.all { source += "event {event.title}\n" }
  for index, hold in @holds {
    match hold {
      :absent => {}
      :open => source += "hold {hold_names[index]}\n"
      :lifted(when) => source += "hold {hold_names[index]}: lifted {text(when.date)}\n"
    }
  }

  source
}

// A file with one record, A, which has that rule and names each of the holds.
pub fn Case.records_text(self) -> Text {
  var holds = ""
  for index, hold in @holds {
    if hold is not :absent { holds += "{hold_names[index]};" }
  }

  dates = @events.map(event => event.map(cell => cell.text()) else "").join(",")
  "record,rule,opened,contract ends,audit,holds\nA,R,{dates},\"{holds}\"\n"
}

// A hold in its place among a record's holds, and what the reasoning says below it.
pub data Listing { hold: Int, note: Text = "" }

const both_named: List<Listing> = [Listing { hold: 0 }, Listing { hold: 1 }]

fn Case.happened(self, event: Event) -> Date? {
  date = (try @events[Int(event)]).last_day()
  if date <= @today.date { date } else { none }
}

// The rule's date if each pending event happened today.
fn Case.soonest(self, rule: Rule) -> Date {
  match rule {
    :event(event) => @happened(event) else @today.date
    :days(count, start) => days_after(@soonest(start), count)
    :months(count, start) => months_after(@soonest(start), count)
    :years(count, start) => months_after(@soonest(start), 12 * count)
    :cutoff(start) => cutoff(@soonest(start), @fiscal_year)
    :later(a, b, c) => listed(a, b, c).map(branch => @soonest(branch)).sorted().reversed()[0]
    :earlier(a, b, c) => listed(a, b, c).map(branch => @soonest(branch)).sorted()[0]
  }
}

fn Case.awaited(self, rule: Rule) -> List<Event> {
  match rule {
    :event(event) => if @happened(event) is none { [event] } else { [] }
    :days(_, start) | :months(_, start) | :years(_, start) | :cutoff(start) => @awaited(start)
    :later(a, b, c) => listed(a, b, c).flat_map(branch => @awaited(branch))
    :earlier(a, b, c) => {
      branches = listed(a, b, c).map(branch => (@soonest(branch), @awaited(branch)))
      settled = branches.filter(branch => branch.1.is_empty())
      branches
        .filter(branch => settled.all(known => branch.0 < known.0))
        .flat_map(branch => branch.1)
    }
  }
}

pub fn Case.verdict(self, rule: Rule, listings: [Listing] = both_named) -> Text {
  var in_force = List<Text>(), last_kept = @soonest(rule)
  for listing in listings {
    match @holds[listing.hold] {
      :absent => {}
      :lifted(when) if when.date < @today.date => if when.date > last_kept { last_kept = when.date }
      :open | :lifted(_) => in_force.push("\"{hold_names[listing.hold]}\"")
    }
  }

  if not in_force.is_empty() {
    return "ON HOLD. Waiting for {in_force.join(", ")} to be lifted."
  }

  date = text(next_day(last_kept))
  var awaited = List<Text>()
  for event in @awaited(rule) { awaited.push_unique("\"{event.title}\"") }
  if not awaited.is_empty() {
    return "WAITING for {awaited.join(", ")}. Soonest disposal date: {date}."
  }

  "{if last_kept < @today.date { "DESTROY" } else { "KEEP" }}. Disposal date: {date}."
}

fn Case.is_settled(self, rule: Rule) -> Bool { @awaited(rule).is_empty() }

fn Case.period_text(self, count: Int, unit: Str, whole: Rule, start: Rule) -> Text {
  is_rounded = unit != "day" and @soonest(whole).2 != @soonest(start).2
  note = if is_rounded { " (rounded up at a month's end)" } else { "" }
  "{count} {unit}{if count == 1 { "" } else { "s" }}{note} after"
}

fn Case.event_text(self, event: Event) -> Text {
  cell = @events[Int(event)] else return "{event.title} (hasn't happened)"
  if @happened(event) is none {
    return "{event.title} (hasn't happened, expected {cell.text()})"
  }

  if cell.label is none { event.title } else { "{event.title} (given as {cell.text()})" }
}

// Gives a clause's own words, and the clauses that go below it.
fn Case.outline(self, rule: Rule) -> (Text, List<Rule>) {
  match rule {
    :event(event) => (@event_text(event), [])
    :days(count, start) => (@period_text(count, "day", rule, start), [start])
    :months(count, start) => (@period_text(count, "month", rule, start), [start])
    :years(count, start) => (@period_text(count, "year", rule, start), [start])
    :cutoff(start) => ("the fiscal cutoff of", [start])
    :later(a, b, c) => ("the later of", listed(a, b, c))
    :earlier(a, b, c) => ("the earlier of", listed(a, b, c))
  }
}

fn Case.mark(self, branch: Rule, whole: Rule) -> Text {
  if whole is not :later(_, _, _) | :earlier(_, _, _) { return "" }
  if whole is :earlier(a, b, c) and not @is_settled(branch) {
    is_beaten =
      listed(a, b, c).any(other => @is_settled(other) and @soonest(other) <= @soonest(branch))
    return if is_beaten { "  <- can't come sooner" } else { "  <- could come first" }
  }

  if @is_settled(whole) and @soonest(branch) == @soonest(whole) { "  <- decides" } else { "" }
}

fn Case.steps(self, rule: Rule, indent: Str, mark: Str) -> Text {
  (words, below) = @outline(rule)
  certainty = if @is_settled(rule) { "         " } else { " or later" }
  var inside = below.map(part => @steps(part, indent + "  ", @mark(part, rule))).join("")
  if mark == "  <- can't come sooner" { inside = inside.replace("  <- could come first", "") }
  "  {text(@soonest(rule))}{certainty}  {indent}{words}{mark}\n{inside}"
}

// All that goes below a verdict.
pub fn Case.reasoning(self, rule_name: Str, rule: Rule, listings: [Listing] = both_named) -> Text {
  var lines = "  Rule \"{rule_name}\" keeps it through:\n" + @steps(rule, "", "")
  for listing in listings {
    state = match @holds[listing.hold] {
      :absent => continue
      :open => "hasn't been lifted"
      :lifted(when) if when.date < @today.date => "was lifted on {text(when.date)}"
      :lifted(when) => "is in force through {text(when.date)}"
    }

    lines += "  Hold \"{hold_names[listing.hold]}\" {state}.\n{listing.note}"
  }

  lines + "\n"
}

pub const rule_names: List<Text> = ["Contracts", "Tax returns", "Injury reports"]

pub table Field | title: Str      | values: [Str; 3] {
  department    | "department"    | ["Sales", "Legal (US)", "Research and Development"]
  custodian     | "who it is for" | ["Okafor, B.", "Park or Kim", "Smith: senior"]
}

pub type Choice = Int where 0 <= it <= 2

// `more` is a second rule or value. A range's days may come in either order.
pub type Condition =
  | rule(Choice, more: Choice?)
  | field(Field, Choice, more: Choice?)
  | from(Event, When)
  | through(Event, When)
  | between(Event, When, When)

pub fn Condition.column(self) -> Text {
  match self {
    :rule(_, _) => "rule"
    :field(field, _, _) => field.title
    :from(event, _) | :through(event, _) | :between(event, _, _) => event.title
  }
}

// What a row says about a record, apart from its holds.
pub data Facts { rule: Choice, events: [Cell?; 3], values: [Values; 2] }

type Values = List<Choice> where it.size <= 3

// It's none if that isn't known.
fn Facts.meets(self, condition: Condition, today: When) -> Bool? {
  (event, first, last) = match condition {
    :rule(rule, more) => return @rule == rule or more == @rule
    :field(field, value, more) => {
      values = @values[Int(field)]
      if values.is_empty() { return none }
      return values.any(listed => listed == value or more == listed)
    }
    :from(event, when) => (event, when.date, (9999, 12, 31))
    :through(event, when) => (event, (0, 1, 1), when.date)
    :between(event, a, b) => (event, min(a.date, b.date), max(a.date, b.date))
  }

  cell = try @events[Int(event)]
  if cell.last_day() > today.date { return none }
  answers = cell.days().map(date => first <= date and date <= last)
  if answers.has(true) and answers.has(false) { none } else { answers[0] }
}

// What the reasoning says about a hold's scopes, given by their lines. It's none if the record is
// outside them all.
pub fn Facts.note(self, scopes: [(Int, List<Condition>)], today: When) -> Text? {
  for (line, conditions) in scopes {
    if conditions.all(condition => @meets(condition, today) == true) {
      return "    In the scope on line {line}.\n"
    }
  }

  for (line, conditions) in scopes {
    if conditions.any(condition => @meets(condition, today) == false) { continue }
    unknown = conditions.filter(condition => @meets(condition, today) is none)
    columns = unknown.map(condition => "\"{condition.column()}\"").join(", ")
    return "    May be in the scope on line {line}. Not known: {columns}.\n"
  }

  none
}
