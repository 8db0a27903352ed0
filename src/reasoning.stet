// Shows how a record's rule was worked out, with a line for each clause and each hold.
import time
import ./calendar { Day, Period, day_text }
import ./clauses { Clause, Dates, Finding }
import ./coverage
import ./disposal { Hold }
import ./records { Record }
import ./schedule { Notice }
import ./scopes { Scope }

const date_width = "2027-01-06 or later".size

// What a clause does for the one that it's a branch of.
table Role         | mark: Str {
  plain            | ""
  decides          | "  <- decides"
  could_come_first | "  <- could come first"
  ruled_out        | "  <- can't come sooner"
}

type Explainer { dates: read Dates, today: Day, lines: List<Text> }

// `notices` are those that put a hold on the record, apart from the holds that its row names.
pub fn lines(record: Record, notices: [read Notice], today: Day) -> List<Text> {
  var explainer = Explainer {
    dates: record.dates,
    today,
    lines: ["Rule \"{record.rule.name}\" keeps it through:"],
  }

  explainer.explain(record.rule.clause, 0, :plain, is_moot: false)

  for hold in record.holds { explainer.lines.push(hold_line(hold, today)) }
  for notice in notices {
    explainer.lines.push(hold_line(notice.hold, today))
    explainer.lines.push("  {scope_line(record, notice.scopes, today)}")
  }

  explainer.lines
}

fn hold_line(hold: Hold, today: Day) -> Text {
  state = match hold.lifted {
    none => "hasn't been lifted"
    some(day) if hold.is_in_force(today) => "is in force through {day_text(day)}"
    some(day) => "was lifted on {day_text(day)}"
  }

  "Hold \"{hold.name}\" {state}."
}

// Gives the first scope that the record is in, or else the first that it may be in.
fn scope_line(record: Record, of_hold: [Scope], today: Day) -> Text {
  possible = of_hold
    .filter(scope => coverage.may_be_in(scope, record, today))
    .map(scope => (scope.line, unknown_columns(scope, record, today)))
  (line, unknown) = possible.first_where(found => found.1.is_empty()) else possible[0]
  if unknown.is_empty() { return "In the scope on line {line}." }
  "May be in the scope on line {line}. Not known: {unknown.join(", ")}."
}

fn unknown_columns(scope: Scope, record: Record, today: Day) -> List<Text> {
  scope.conditions
    .filter(condition => coverage.check(condition, record, today) == :not_known)
    .map(condition => "\"{condition.column()}\"")
}

// A clause is moot if it's inside a branch that's ruled out, so that nothing waits for it.
fn Explainer.explain(edit self, clause: Clause, depth: Size, role: Role, is_moot: Bool) {
  found = @assess(clause)
  date = day_text(found.day) + if found.is_settled { "" } else { " or later" }
  mark = if is_moot and role == :could_come_first { "" } else { role.mark }
  @lines.push("{date.pad_end(date_width)}  {"  ".repeat(depth)}{@describe(clause, found)}{mark}")

  are_parts_moot = is_moot or role == :ruled_out
  match clause {
    :event(_) => {}
    :after(_, start) | :cutoff(_, start) => @explain(start, depth + 1, :plain, are_parts_moot)
    :later_of(branches) => for branch in branches {
      @explain(branch, depth + 1, role_in_later_of(@assess(branch), found), are_parts_moot)
    }
    :earlier_of(branches) => {
      first_settled = clauses.first_settled_day(branches.map(branch => @assess(branch)))
      for branch in branches {
        branch_role = role_in_earlier_of(@assess(branch), found, first_settled)
        @explain(branch, depth + 1, branch_role, are_parts_moot)
      }
    }
  }
}

fn Explainer.assess(self, clause: Clause) -> Finding { clause.assess(@dates, @today) }

fn Explainer.describe(self, clause: Clause, found: Finding) -> Text {
  match clause {
    :event(name) => match @dates.get(name) {
      some(span) if not found.is_settled => "{name} (hasn't happened, expected {span.text()})"
      some(span) if span.unit != :day => "{name} (given as {span.text()})"
      some(_) => name
      none => "{name} (hasn't happened)"
    }
    :after(period, start) if was_moved(period, @assess(start).day, found.day) =>
      "{period.text()} (rounded up at a month's end) after"
    :after(period, _) => "{period.text()} after"
    :cutoff(_, _) => "the fiscal cutoff of"
    :later_of(_) => "the later of"
    :earlier_of(_) => "the earlier of"
  }
}

// Whether a period of months or years ended on another day of the month than it started on.
fn was_moved(period: Period, start: Day, end: Day) -> Bool {
  period.unit != :day
    and end != calendar.beyond
    and time.Date.from_day_number(start).day != time.Date.from_day_number(end).day
}

fn role_in_later_of(branch: Finding, whole: Finding) -> Role {
  if whole.is_settled and branch == whole { :decides } else { :plain }
}

fn role_in_earlier_of(branch: Finding, whole: Finding, first_settled: Day?) -> Role {
  if branch.could_come_first(first_settled) { return :could_come_first }
  if not branch.is_settled { return :ruled_out }
  if branch == whole { :decides } else { :plain }
}
