// Which holds cover a record: those that its row names, and those whose scopes it may be in.
part specs/coverage

import ./calendar { Day }
import ./clauses
import ./disposal { Hold }
import ./problems { Problem }
import ./records { Record }
import ./schedule { Notice, Schedule }
import ./scopes { Condition, Scope }

pub type Answer = met | failed | not_known

fn met_if(is_met: Bool) -> Answer {
  if is_met { :met } else { :failed }
}

pub fn check(condition: Condition, record: Record, today: Day) -> Answer {
  claim (result == :failed) == rules_out(condition, record, today)

  match condition {
    :rule(rules) => met_if(rules.has(record.rule.number))
    :field(field, wanted) => {
      values = record.values.get(field) else return :not_known
      if values.is_empty() { :not_known } else { met_if(values.any(value => wanted.has(value))) }
    }
    :event(event, from, through) => {
      span = clauses.happened_on(event, record.dates, today) else return :not_known
      (start, end) = (from else span.first, through else span.last)
      if span.last < start or span.first > end { return :failed }

      // A year or a month that's only partly in the range could be on either side of its edge.
      if start <= span.first and span.last <= end { :met } else { :not_known }
    }
  }
}

// Whether the record is in the scope, or may be.
pub fn may_be_in(scope: Scope, record: Record, today: Day) -> Bool {
  claim result == not is_outside(scope, record, today)

  scope.conditions.all(condition => check(condition, record, today) != :failed)
}

fn reaches(notice: Notice, record: Record, today: Day) -> Bool {
  claim result == is_in_reach(record, notice, today)

  notice.scopes.any(scope => may_be_in(scope, record, today))
}

// The notices that put a hold on the record, apart from the holds that its row names.
pub fn notices_on(record: Record, policy: Schedule, today: Day) -> List<read Notice> {
  from policy
  claim every hold: Hold {
    (any notice in result { notice.hold == hold })
      == (is_put_on(hold, record, policy.notices, today) and not record.holds.has(hold))
  }

  var found = List<read Notice>()
  for notice in policy.notices {
    if reaches(notice, record, today) and not record.holds.has(notice.hold) { found.push(notice) }
  }

  found
}

// `notices` are those on the record. The holds that its row names come first.
pub fn holds_on(record: Record, notices: [read Notice]) -> List<Hold> {
  claim every hold: Hold {
    result.has(hold) == (record.holds.has(hold) or any notice in notices { notice.hold == hold })
  }

  record.holds + notices.map(notice => notice.hold)
}

// A hold that's in force and covers no record, and its line in the schedule.
pub data UnusedHold { name: Text, line: Int }

// In the order of their `hold` statements.
pub fn unused_holds(policy: Schedule, all: [Record], today: Day) -> List<UnusedHold> {
  claim every name: Text {
    (any found in result { found.name == name }) == is_unused(name, policy, all, today)
  }

  used = used_holds(policy, all, today)
  policy.holds.entries()
    .filter(entry => entry.value.is_in_force(today) and not used.has(entry.value))
    .map(entry => UnusedHold { name: entry.value.name, line: entry.line })
}

// Searching the records is slow, so a lifted hold's scopes aren't tried, as it gets no warning.
fn used_holds(policy: Schedule, all: [Record], today: Day) -> Set<Hold> {
  claim every hold: Hold {
    if hold.is_in_force(today) {
      result.has(hold) == any record in all { covers(hold, record, policy, today) }
    }
  }

  var used = Set<Hold>()
  for record in all { used.extend(record.holds) }
  for index, notice in policy.notices {
    invariant every hold: Hold {
      if hold.is_in_force(today) {
        used.has(hold) == any record in all {
          record.holds.has(hold) or is_put_on(hold, record, policy.notices[..index], today)
        }
      }
    }

    if not notice.hold.is_in_force(today) or used.has(notice.hold) { continue }
    if all.any(record => reaches(notice, record, today)) { used.add(notice.hold) }
  }

  used
}

pub fn UnusedHold.as_problem(self) -> Problem {
  Problem {
    line: @line,
    message: "warning: the hold \"{@name}\" is in force, but no record names it",
  }
}
