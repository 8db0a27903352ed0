// Which holds cover a record: those that its row names, and those whose scopes it may be in.
part specs/coverage

import ./calendar { Day }
import ./clauses
import ./disposal { Hold }
import ./problems { Problem }
import ./records { Record }
import ./schedule { Schedule }
import ./scopes { Condition, Scope }

pub type Answer = met | failed | not_known

fn met_if(is_met: Bool) -> Answer {
  if is_met { :met } else { :failed }
}

pub fn check(condition: Condition, record: Record, today: Day) -> Answer {
  claim (result == :failed) == rules_out(condition, record, today)

  match condition {
    :rule(rules) => met_if(rules.has(record.rule.number))
    :field(field, wanted) => {
      values = record.values.get(field) else return :not_known
      if values.is_empty() { :not_known } else { met_if(values.any(value => wanted.has(value))) }
    }
    :event(event, from, through) => {
      span = clauses.happened_on(event, record.dates, today) else return :not_known
      (start, end) = (from else span.first, through else span.last)
      if span.last < start or span.first > end { return :failed }

      // A year or a month that's only partly in the range could be on either side of its edge.
      if start <= span.first and span.last <= end { :met } else { :not_known }
    }
  }
}

// Whether the record is in the scope, or may be.
pub fn may_be_in(scope: Scope, record: Record, today: Day) -> Bool {
  claim result == not is_outside(scope, record, today)

  scope.conditions.all(condition => check(condition, record, today) != :failed)
}

// A hold and its scopes.
pub data Notice { hold: Hold, scopes: List<Scope> }

// The holds that have a scope, in the order of their `hold` statements.
pub fn notices(policy: Schedule) -> List<Notice> {
  claim every notice in result {
    is_declared(notice.hold, policy)
      and identical(policy.scopes.get(notice.hold.name), some(notice.scopes))
  }

  claim every key: Text {
    if policy.holds.at_key(key) is some(hold) and policy.scopes.has(hold.name) {
      any notice in result { notice.hold == hold }
    }
  }

  policy.holds.entries().filter_map(entry => {
    Notice { hold: entry.value, scopes: try policy.scopes.get(entry.value.name) }
  })
}

fn Notice.reaches(self, record: Record, today: Day) -> Bool {
  claim result == any scope in @scopes { not is_outside(scope, record, today) }

  @scopes.any(scope => may_be_in(scope, record, today))
}

// Those that the row names come first.
pub fn holds_on(record: Record, all: [Notice], today: Day) -> List<Hold> {
  claim every hold: Hold {
    result.has(hold)
      == (record.holds.has(hold)
        or any notice in all { notice.hold == hold and notice.reaches(record, today) })
  }

  var holds = record.holds
  for notice in all {
    if notice.reaches(record, today) and not record.holds.has(notice.hold) {
      holds.push(notice.hold)
    }
  }

  holds
}

fn reaches_any(name: Text, policy: Schedule, all: [Record], today: Day) -> Bool {
  claim result == any record in all { is_in_reach(record, name, policy, today) }

  of_hold = policy.scopes.get(name) else return false
  all.any(record => of_hold.any(scope => may_be_in(scope, record, today)))
}

// A hold that's in force and covers no record, and its line in the schedule.
pub data UnusedHold { name: Text, line: Int }

// In the order of their `hold` statements.
pub fn unused_holds(policy: Schedule, all: [Record], today: Day) -> List<UnusedHold> {
  claim every name: Text {
    (any found in result { found.name == name }) == is_unused(name, policy, all, today)
  }

  unnamed_holds(policy, all, today).filter(hold => not reaches_any(hold.name, policy, all, today))
}

fn unnamed_holds(policy: Schedule, all: [Record], today: Day) -> List<UnusedHold> {
  claim every name: Text {
    (any found in result { found.name == name }) == is_unnamed(name, policy, all, today)
  }

  named = Set.of(all.flat_map(record => record.holds.map(hold => hold.name)))
  policy.holds.entries()
    .filter(entry => entry.value.is_in_force(today) and not named.has(entry.value.name))
    .map(entry => UnusedHold { name: entry.value.name, line: entry.line })
}

pub fn UnusedHold.as_problem(self) -> Problem {
  Problem {
    line: @line,
    message: "warning: the hold \"{@name}\" is in force, but no record names it",
  }
}
