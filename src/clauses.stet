// What a rule means: the last day on which a record has to be kept.
part specs/clauses

import ./calendar { Day, Period, Span, YearEnd }

pub type Clause =
  | event(Text)
  | after(Period, Clause)
  | cutoff(YearEnd, Clause)
  | later_of(Branches)
  | earlier_of(Branches)

pub type Branches = List<Clause> where it.size > 0

// The date of each event that has one. In a rule, a year or a month counts as its last day.
pub type Dates = Map<Text, Span>

// If it isn't settled, `day` is the soonest that the clause could come to.
pub data Finding { day: Day, is_settled: Bool }

// A date in the future is only a plan, which may be put off or brought forward.
pub fn happened_on(event: Str, dates: Dates, today: Day) -> Span? {
  span = try dates.get(event)
  if span.last <= today { span } else { none }
}

pub fn Clause.assess(self, dates: Dates, today: Day) -> Finding {
  // The soonest day really could be the day.
  claim result.day == day_in_hindsight(self, soonest_history(dates, today))

  // Whatever happens next, the clause can't come sooner.
  claim every history: History {
    if could_follow(history, dates, today) { day_in_hindsight(self, history) >= result.day }
  } by {
    delay_never_hastens(self, soonest_history(dates, today), history)
  }

  // Whatever happens next, a settled day stays the same.
  claim every history: History {
    if result.is_settled and could_follow(history, dates, today) {
      day_in_hindsight(self, history) == result.day
    }
  }

  claim result.is_settled == should_be_settled(self, dates, today)

  // A clause never waits once its time could have run out.
  claim result.is_settled or result.day >= today

  match self {
    :event(name) => {
      span = happened_on(name, dates, today) else return Finding { day: today, is_settled: false }
      Finding { day: span.last, is_settled: true }
    }
    :after(period, start) => {
      found = start.assess(dates, today)
      Finding { ..found, day: period.after(found.day) }
    }
    :cutoff(year_end, start) => {
      found = start.assess(dates, today)
      Finding { ..found, day: year_end.cutoff(found.day) }
    }
    :later_of(branches) => later_of(branches.map(branch => branch.assess(dates, today)))
    :earlier_of(branches) => earlier_of(branches.map(branch => branch.assess(dates, today)))
  }
}

// Lists the events that keep the clause from being settled. One may be listed more than once.
pub fn Clause.awaited_events(self, dates: Dates, today: Day) -> List<Text> {
  claim result.is_empty() == should_be_settled(self, dates, today)
  claim every event: Text { result.has(event) == waits_for(self, event, dates, today) }

  match self {
    :event(name) => if happened_on(name, dates, today) is none { [name] } else { [] }
    :after(_, start) | :cutoff(_, start) => start.awaited_events(dates, today)
    :later_of(branches) => branches.flat_map(branch => branch.awaited_events(dates, today))
    :earlier_of(branches) => {
      findings = branches.map(branch => branch.assess(dates, today))
      first_settled = first_settled_day(findings)
      var events = List<Text>()
      for index, branch in branches {
        invariant events.is_empty()
          == every done in 0..index { not findings[done].could_come_first(first_settled) }
        invariant every event: Text {
          events.has(event) == any done in 0..index {
            findings[done].could_come_first(first_settled)
              and waits_for(branches[done], event, dates, today)
          }
        }

        if findings[index].could_come_first(first_settled) {
          events.append(branch.awaited_events(dates, today))
        }
      }

      prove every i in 0..branches.size {
        findings[i].is_settled == should_be_settled(branches[i], dates, today)
          and findings[i].day == day_in_hindsight(branches[i], soonest_history(dates, today))
      }

      events
    }
  }
}

fn later_of(branches: [Finding]) -> Finding {
  claim every branch in branches { branch.day <= result.day }
  claim any branch in branches { branch.day == result.day }
  claim result.is_settled == every branch in branches { branch.is_settled }

  day = branches.map(branch => branch.day).max() else panic("a clause has a branch")
  Finding { day, is_settled: branches.all(branch => branch.is_settled) }
}

fn earlier_of(branches: [Finding]) -> Finding {
  claim every branch in branches { branch.day >= result.day }
  claim any branch in branches { branch.day == result.day }
  claim result.is_settled
    == any branch in branches { branch.is_settled and branch.day == result.day }

  day = branches.map(branch => branch.day).min() else panic("a clause has a branch")
  Finding { day, is_settled: branches.any(branch => branch.is_settled and branch.day == day) }
}

pub fn first_settled_day(branches: [Finding]) -> Day? {
  claim (result is none) == every branch in branches { not branch.is_settled }
  claim if result is some(day) {
    (any branch in branches { branch.is_settled and branch.day == day })
      and every branch in branches { not branch.is_settled or branch.day >= day }
  }

  branches.filter(branch => branch.is_settled).map(branch => branch.day).min()
}

// Whether an earlier-of clause has to wait for this branch.
pub fn Finding.could_come_first(self, first_settled: Day?) -> Bool {
  not @is_settled and (first_settled is not some(day) or @day < day)
}
