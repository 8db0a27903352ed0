// For claims: what it means for a hold to cover a record.
part of coverage

// Whether something that's known about the record fails the condition.
spec fn rules_out(condition: Condition, record: Record, today: Day) -> Bool {
  match condition {
    :rule(rules) => not rules.has(record.rule.number)
    :field(field, wanted) => record.values.get(field) is some(values)
      and values.size > 0
      and every value in values { not wanted.has(value) }
    :event(event, from, through) => record.dates.get(event) is some(span)
      and span.last <= today
      and ((from is some(first) and span.last < first)
        or (through is some(last) and span.first > last))
  }
}

spec fn is_outside(scope: Scope, record: Record, today: Day) -> Bool {
  any condition in scope.conditions { rules_out(condition, record, today) }
}

spec fn is_in_reach(record: Record, notice: Notice, today: Day) -> Bool {
  any scope in notice.scopes { not is_outside(scope, record, today) }
}

// Whether one of the notices puts the hold on the record.
spec fn is_put_on(hold: Hold, record: Record, notices: [Notice], today: Day) -> Bool {
  any notice in notices { notice.hold == hold and is_in_reach(record, notice, today) }
}

pub spec fn covers(hold: Hold, record: Record, policy: Schedule, today: Day) -> Bool {
  record.holds.has(hold) or is_put_on(hold, record, policy.notices, today)
}

// Whether the schedule has a hold of this name that's in force and covers none of the records.
pub spec fn is_unused(name: Text, policy: Schedule, all: [Record], today: Day) -> Bool {
  any key: Text {
    policy.holds.at_key(key) is some(hold)
      and hold.name == name
      and (hold.lifted is not some(lifted) or today <= lifted)
      and every record in all { not covers(hold, record, policy, today) }
  }
}

// A record's holds are just those that cover it.
pub proof fn holds_are_those_that_cover(record: Record, policy: Schedule, today: Day) {
  claim every hold: Hold {
    holds_on(record, notices_on(record, policy, today)).has(hold)
      == covers(hold, record, policy, today)
  }
}

// Whether the hold has a scope with these conditions, on whatever line.
spec fn has_scope(policy: Schedule, hold: Hold, conditions: List<Condition>) -> Bool {
  any notice in policy.notices {
    notice.hold == hold and any scope in notice.scopes { identical(scope.conditions, conditions) }
  }
}

// Whether `truth` is the record with anything at all in its blanks and its future dates, and with
// any day of a year or a month in place of that.
spec fn could_be(truth: Record, record: Record, today: Day) -> Bool {
  truth.rule.number == record.rule.number
    and (every field, values in record.values {
      values.is_empty() or truth.values.get(field) == values
    })
    and every event, span in record.dates {
      span.last > today
        or truth.dates.get(event) is some(real) and span.first <= real.last <= span.last
    }
}

// Whether a record that has no unknowns meets the condition.
spec fn meets(truth: Record, condition: Condition) -> Bool {
  match condition {
    :rule(rules) => rules.has(truth.rule.number)
    :field(field, wanted) => truth.values.get(field) is some(values)
      and any value in values { wanted.has(value) }
    :event(event, from, through) => truth.dates.get(event) is some(real)
      and (from is not some(first) or first <= real.last)
      and (through is not some(last) or real.last <= last)
  }
}

// No record is cleared while a hold that's in force could cover it, whatever its blanks turn out
// to be, and whichever day a year or a month stands for.
pub proof fn blanks_never_escape_a_hold(
  record: Record,
  truth: Record,
  hold: Hold,
  scope: Scope,
  policy: Schedule,
  today: Day,
) {
  require today < calendar.beyond, could_be(truth, record, today)
  require hold.lifted is not some(lifted) or today <= lifted
  require has_scope(policy, hold, scope.conditions)
  require every condition in scope.conditions { meets(truth, condition) }

  claim disposal.decide(
    record.rule.clause,
    record.dates,
    holds_on(record, notices_on(record, policy, today)),
    today,
  ) == :held

  holds_are_those_that_cover(record, policy, today)
}

// Adding a scope never brings a record's disposal forward, and never changes the verdict of a
// record that's outside it.
pub proof fn a_new_scope_only_delays(
  record: Record,
  before: Schedule,
  after: Schedule,
  hold: Hold,
  added: Scope,
  today: Day,
) {
  require today < calendar.beyond
  require every notice in before.notices {
    every scope in notice.scopes { has_scope(after, notice.hold, scope.conditions) }
  }

  require every notice in after.notices {
    every scope in notice.scopes {
      has_scope(before, notice.hold, scope.conditions)
        or notice.hold == hold and identical(scope, added)
    }
  }

  spec fewer = holds_on(record, notices_on(record, before, today))
  spec more = holds_on(record, notices_on(record, after, today))
  spec was = disposal.decide(record.rule.clause, record.dates, fewer, today)
  spec now = disposal.decide(record.rule.clause, record.dates, more, today)
  claim disposal.is_no_sooner(now, was)
  claim if is_outside(added, record, today) { now == was }

  // Each hold that covered the record before still does, so it only gains holds.
  holds_are_those_that_cover(record, before, today)
  holds_are_those_that_cover(record, after, today)
  disposal.more_holds_never_hasten(record.rule.clause, record.dates, fewer, more, today)
}
