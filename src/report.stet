// Puts verdicts into words.
import printf
import ./calendar { Day, day_text }
import ./coverage { UnusedHold }
import ./disposal { Hold, Verdict }
import ./reasoning
import ./records { Record }
import ./schedule { Notice }

pub fn headline(record: Record, holds: [Hold], verdict: Verdict, today: Day) -> Text {
  outcome = match verdict {
    :destroy(date) => "DESTROY. Disposal date: {day_text(date)}."
    :keep(date) => "KEEP. Disposal date: {day_text(date)}."
    :waiting(soonest) => {
      events = Set.of(record.rule.clause.awaited_events(record.dates, today)).keys()
      "WAITING for {quoted(events)}. Soonest disposal date: {day_text(soonest)}."
    }
    :held => {
      in_force = holds.filter(hold => hold.is_in_force(today)).map(hold => hold.name)
      "ON HOLD. Waiting for {quoted(in_force)} to be lifted."
    }
  }

  as_line("{record.id}: {outcome}")
}

// What goes below a headline, with a blank line after it.
pub fn details(record: Record, notices: [read Notice], today: Day) -> Text {
  reasoning.lines(record, notices, today).map(line => as_line("  {line}")).join("") + "\n"
}

pub fn warning(hold: UnusedHold) -> Text {
  as_line("Warning: the hold \"{hold.name}\" is in force, but covers no record in this file.")
}

fn quoted(names: [Text]) -> Text { names.map(name => "\"{name}\"").join(", ") }

// A name mustn't be able to move the cursor and overwrite a verdict.
fn as_line(text: Str) -> Text { "{printf.replace_control_chars(text)}\n" }

pub type Tally {
  pub readonly destroy: Int = 0,
  pub readonly keep: Int = 0,
  pub readonly waiting: Int = 0,
  pub readonly held: Int = 0,
}

pub fn Tally.new() -> Tally { Tally {} }

pub fn Tally.add(edit self, verdict: Verdict) {
  match verdict {
    :destroy(_) => @destroy += 1
    :keep(_) => @keep += 1
    :waiting(_) => @waiting += 1
    :held => @held += 1
  }
}

pub fn Tally.summary(self, today: Day) -> Text {
  "As of {day_text(today)}: {@destroy} to destroy, {@keep} to keep, {@waiting} waiting, {@held} on hold.\n"
}
