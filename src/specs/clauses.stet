// For claims: what a clause comes to, however its pending events turn out.
part of clauses

// A way that things could turn out, with a day for every event. An event that never happens is on
// `calendar.beyond`.
pub data History { listed: Dates, all_others: Day }

pub spec fn History.day_of(self, event: Text) -> Day { @listed.get(event)?.last else @all_others }

// What has happened stays as it is, and anything else may happen on any day from today, or never.
pub spec fn could_follow(history: History, dates: Dates, today: Day) -> Bool {
  every event: Text {
    if dates.get(event) is some(span) and span.last <= today {
      history.day_of(event) == span.last
    } else {
      history.day_of(event) >= today
    }
  }
}

// The history in which every pending event happens today.
pub spec fn soonest_history(dates: Dates, today: Day) -> History {
  claim could_follow(result, dates, today)
  claim every event: Text {
    result.day_of(event) == min(dates.get(event)?.last else today, today)
  }

  History { listed: past_dates(dates, today), all_others: today }
}

// The history in which no pending event ever happens.
pub spec fn latest_history(dates: Dates, today: Day) -> History {
  claim could_follow(result, dates, today)

  History { listed: past_dates(dates, today), all_others: calendar.beyond }
}

fn past_dates(dates: Dates, today: Day) -> Dates {
  var past = dates
  past.retain((_, span) => span.last <= today)
  past
}

// The day that a clause comes to once nothing is pending.
pub spec fn day_in_hindsight(clause: Clause, history: History) -> Day {
  match clause {
    :event(name) => history.day_of(name)
    :after(period, start) => period.after(day_in_hindsight(start, history))
    :cutoff(year_end, start) => year_end.cutoff(day_in_hindsight(start, history))
    :later_of(branches) =>
      branches.map(branch => day_in_hindsight(branch, history)).max() else calendar.beyond
    :earlier_of(branches) =>
      branches.map(branch => day_in_hindsight(branch, history)).min() else calendar.beyond
  }
}

// Putting an event off never brings a clause forward.
pub proof fn delay_never_hastens(clause: Clause, early: History, late: History) {
  require every event: Text { early.day_of(event) <= late.day_of(event) }

  claim day_in_hindsight(clause, early) <= day_in_hindsight(clause, late)

  match clause {
    :event(_) => {}
    :after(period, start) => {
      delay_never_hastens(start, early, late)

      // A period keeps two days in order.
      calendar.later_start_never_ends_sooner(
        period,
        day_in_hindsight(start, early),
        day_in_hindsight(start, late),
      )
    }
    :cutoff(year_end, start) => {
      delay_never_hastens(start, early, late)

      // A cutoff keeps two days in order, just as a period does.
      calendar.later_day_is_never_cut_off_sooner(
        year_end,
        day_in_hindsight(start, early),
        day_in_hindsight(start, late),
      )
    }
    :later_of(branches) | :earlier_of(branches) => {
      prove every branch in branches {
        day_in_hindsight(branch, early) <= day_in_hindsight(branch, late)
      } by {
        delay_never_hastens(branch, early, late)
      }
    }
  }
}

// A later-of clause waits for all its branches, and an earlier-of clause is settled only when no
// pending branch could come sooner than a settled one.
pub spec fn should_be_settled(clause: Clause, dates: Dates, today: Day) -> Bool {
  soonest = soonest_history(dates, today)
  match clause {
    :event(name) => dates.get(name) is some(span) and span.last <= today
    :after(_, start) | :cutoff(_, start) => should_be_settled(start, dates, today)
    :later_of(branches) => every branch in branches { should_be_settled(branch, dates, today) }
    :earlier_of(branches) => any known in branches {
      should_be_settled(known, dates, today) and every other in branches {
        should_be_settled(other, dates, today)
          or day_in_hindsight(other, soonest) >= day_in_hindsight(known, soonest)
      }
    }
  }
}

// Whether the event is pending, and is in a part of the clause that has to be waited for. That's
// all of it but the branches of an earlier-of clause that can't come before a settled one.
pub spec fn waits_for(clause: Clause, event: Text, dates: Dates, today: Day) -> Bool {
  match clause {
    :event(name) => name == event and not (dates.get(name) is some(span) and span.last <= today)
    :after(_, start) | :cutoff(_, start) => waits_for(start, event, dates, today)
    :later_of(branches) => any branch in branches { waits_for(branch, event, dates, today) }
    :earlier_of(branches) => any branch in branches {
      waits_for(branch, event, dates, today) and beats_settled(branch, branches, dates, today)
    }
  }
}

spec fn beats_settled(branch: Clause, branches: [Clause], dates: Dates, today: Day) -> Bool {
  soonest = soonest_history(dates, today)
  every known in branches {
    not should_be_settled(known, dates, today)
      or day_in_hindsight(branch, soonest) < day_in_hindsight(known, soonest)
  }
}

pub spec fn mentions(clause: Clause, event: Text) -> Bool {
  match clause {
    :event(name) => name == event
    :after(_, start) | :cutoff(_, start) => mentions(start, event)
    :later_of(branches) | :earlier_of(branches) => any branch in branches {
      mentions(branch, event)
    }
  }
}

// No event that matters is left out: once the awaited events have dates, so does the clause.
pub proof fn awaited_events_decide_the_day(
  clause: Clause,
  dates: Dates,
  today: Day,
  one: History,
  other: History,
) {
  require could_follow(one, dates, today), could_follow(other, dates, today)
  require every event: Text {
    if waits_for(clause, event, dates, today) { one.day_of(event) == other.day_of(event) }
  }

  claim day_in_hindsight(clause, one) == day_in_hindsight(clause, other)

  match clause {
    :event(_) => {}
    :after(_, start) | :cutoff(_, start) =>
      awaited_events_decide_the_day(start, dates, today, one, other)
    :later_of(branches) => {
      prove every branch in branches {
        day_in_hindsight(branch, one) == day_in_hindsight(branch, other)
      } by {
        awaited_events_decide_the_day(branch, dates, today, one, other)
      }
    }
    :earlier_of(branches) => {
      soonest = soonest_history(dates, today)
      prove every branch in branches {
        if beats_settled(branch, branches, dates, today) {
          day_in_hindsight(branch, one) == day_in_hindsight(branch, other)
        }
      } by {
        awaited_events_decide_the_day(branch, dates, today, one, other)
      }

      prove every branch in branches {
        day_in_hindsight(branch, one) >= day_in_hindsight(branch, soonest)
          and day_in_hindsight(branch, other) >= day_in_hindsight(branch, soonest)
      } by {
        delay_never_hastens(branch, soonest, one)
        delay_never_hastens(branch, soonest, other)
      }

      prove every branch in branches {
        if should_be_settled(branch, dates, today) {
          day_in_hindsight(branch, one) == day_in_hindsight(branch, soonest)
            and day_in_hindsight(branch, other) == day_in_hindsight(branch, soonest)
        }
      } by {
        // A settled branch has the same day in both histories.
        settled_day_stays(branch, dates, today, one)
        settled_day_stays(branch, dates, today, other)
      }
    }
  }
}

proof fn settled_day_stays(clause: Clause, dates: Dates, today: Day, history: History) {
  require could_follow(history, dates, today), should_be_settled(clause, dates, today)

  claim day_in_hindsight(clause, history) == day_in_hindsight(clause, soonest_history(dates, today))

  soonest = soonest_history(dates, today)
  match clause {
    :event(_) => {}
    :after(_, start) | :cutoff(_, start) => settled_day_stays(start, dates, today, history)
    :later_of(branches) | :earlier_of(branches) => {
      prove every branch in branches {
        day_in_hindsight(branch, history) >= day_in_hindsight(branch, soonest)
      } by {
        delay_never_hastens(branch, soonest, history)
      }

      prove every branch in branches {
        if should_be_settled(branch, dates, today) {
          day_in_hindsight(branch, history) == day_in_hindsight(branch, soonest)
        }
      } by {
        settled_day_stays(branch, dates, today, history)
      }
    }
  }
}
