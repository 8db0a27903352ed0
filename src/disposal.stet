// Decides whether a record may be destroyed today.
import ./calendar { Day }
import ./clauses { Clause, Dates, History, could_follow, day_in_hindsight }

pub data Hold { name: Text, lifted: Day? }

// A disposal date is the first day on which the record may be destroyed.
pub type Verdict =
  | destroy(disposal_date: Day)
  | keep(disposal_date: Day)
  | waiting(soonest_disposal_date: Day)
  | held

// A hold still covers the day on which it's lifted.
pub fn Hold.is_in_force(self, today: Day) -> Bool { @lifted is not some(lifted) or today <= lifted }

// Whether `day` is the first that's past both the retention period and the holds.
spec fn is_first_free_day(day: Day, last_kept: Day, holds: [Hold]) -> Bool {
  (day > last_kept or day == calendar.beyond)
    and (every hold in holds { hold.lifted is some(lifted) and day > lifted })
    and (day <= last_kept + 1
      or any hold in holds { hold.lifted is some(lifted) and day == lifted + 1 })
}

pub fn decide(clause: Clause, dates: Dates, holds: [Hold], today: Day) -> Verdict {
  require today < calendar.beyond

  // A record is cleared exactly when its holds were lifted before today, and its time has run out
  // whatever happens next.
  claim if result is :destroy(_) {
    every hold in holds { hold.lifted is some(lifted) and lifted < today }
  }

  claim every history: History {
    if result is :destroy(_) and could_follow(history, dates, today) {
      day_in_hindsight(clause, history) < today
    }
  }

  claim if result is not :destroy(_) and result is not :held {
    any history: History {
      could_follow(history, dates, today) and day_in_hindsight(clause, history) >= today
    }
  }

  claim (result is :held)
    == any hold in holds { hold.lifted is not some(lifted) or today <= lifted }

  // No later event can make a disposal date wrong, or come before a waiting record's soonest date.
  claim every history: History {
    if could_follow(history, dates, today) {
      match result {
        :destroy(date) | :keep(date) =>
          is_first_free_day(date, day_in_hindsight(clause, history), holds)
        :waiting(soonest) => soonest <= day_in_hindsight(clause, history) + 1
        :held => true
      }
    }
  }

  // A waiting record's soonest date is still ahead, and really could be its disposal date.
  claim if result is :waiting(soonest) {
    history = clauses.soonest_history(dates, today)
    soonest > today and is_first_free_day(soonest, day_in_hindsight(clause, history), holds)
  }

  // No record is cleared with a date that's still ahead, or kept with one that has come.
  claim if result is :destroy(date) { date <= today }
  claim if result is :keep(date) { date > today }

  claim result is :held
    or (result is :waiting(_)) == not clauses.should_be_settled(clause, dates, today)

  if holds.any(hold => hold.is_in_force(today)) { return :held }

  found = clause.assess(dates, today)
  if not found.is_settled { return :waiting(calendar.day_after(found.day)) }

  last_held = holds.filter_map(hold => hold.lifted).max()
  date = calendar.day_after(if last_held is some(day) { max(day, found.day) } else { found.day })
  if date <= today { :destroy(date) } else { :keep(date) }
}

// No record is cleared too soon, whichever day a year or a month stands for. If that hasn't ended,
// or the cell is blank, the event may be on any day at all, even one that's past.
pub proof fn a_year_or_month_never_clears_too_soon(
  clause: Clause,
  dates: Dates,
  holds: [Hold],
  today: Day,
  truth: History,
) {
  require today < calendar.beyond
  require every event, span in dates {
    span.last > today or span.first <= truth.day_of(event) <= span.last
  }

  claim if decide(clause, dates, holds, today) is :destroy(date) {
    day_in_hindsight(clause, truth) < date <= today
  }

  clauses.delay_never_hastens(clause, truth, clauses.latest_history(dates, today))
}

// Whether a record with this verdict is kept at least as long as one with the other.
pub spec fn is_no_sooner(verdict: Verdict, other: Verdict) -> Bool {
  match other {
    :destroy(date) => verdict is :held or verdict is :destroy(later) and later >= date
    :keep(_) | :waiting(_) | :held => verdict is :held or verdict == other
  }
}

// Another hold never brings disposal forward, and the order of the holds doesn't matter.
pub proof fn more_holds_never_hasten(
  clause: Clause,
  dates: Dates,
  fewer: [Hold],
  more: [Hold],
  today: Day,
) {
  require today < calendar.beyond, every hold in fewer { more.has(hold) }

  claim is_no_sooner(decide(clause, dates, more, today), decide(clause, dates, fewer, today))
  claim if (every hold in more { fewer.has(hold) }) {
    decide(clause, dates, more, today) == decide(clause, dates, fewer, today)
  }
}
