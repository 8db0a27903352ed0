// The command. Both files are checked in full before any verdict is printed.
import cli
import io
import printf
import system
import time
import zone
import ./calendar { Day }
import ./coverage { UnusedHold }
import ./disposal
import ./problems { Problem, Problems }
import ./records { Record }
import ./report
import ./schedule { Schedule }

// Works out when each record may be destroyed.
data Options {
  rules: cli.File,    // the retention schedule
  records: cli.File,  // a CSV file of records and their event dates
  today: time.Date?,  // as YYYY-MM-DD, in place of this computer's date
  brief: Bool,        // print one line for each record, without the reasoning
}

Options is cli.Cli {
  rules as "RULES", records as "RECORDS", today as "--today DATE"
}

type Mistakes { file_name: Text, found: Problems }

fn parse_file<T: Owned>(file: cli.File, parse: fn(Str) -> T fails Problems) -> T {
  source = io.read_text(file.path())
  parse(source) catch found { fail Mistakes { file_name: file.text(), found } }
}

fn local_date() -> time.Date { zone.local(system.time_zone()).to_local(Clock.now()).date }

spec fn is_count_of(tally: report.Tally, all: [Record], policy: Schedule, today: Day) -> Bool {
  require today < calendar.beyond

  verdicts = all.map(
    record => disposal.decide(
      record.rule.clause,
      record.dates,
      coverage.holds_on(record, coverage.notices_on(record, policy, today)),
      today,
    )
  )
  tally.destroy == verdicts.count(verdict => verdict is :destroy(_))
    and tally.keep == verdicts.count(verdict => verdict is :keep(_))
    and tally.waiting == verdicts.count(verdict => verdict is :waiting(_))
    and tally.held == verdicts.count(verdict => verdict is :held)
}

fn write_report(
  all: [Record],
  policy: Schedule,
  unused: [UnusedHold],
  today: Day,
  is_brief: Bool,
  add: fn([u8]) fails io.Error,
) {
  require today < calendar.beyond

  // Each record gets one verdict, in order, from its own rule, dates and holds.
  claim if succeeds { report.headline.calls.size == all.size }
  claim before report.headline(record, holds, verdict, day) {
    all.get(report.headline.calls.size) is some(next)
      and identical(record, next)
      and day == today
      and holds == coverage.holds_on(record, coverage.notices_on(record, policy, today))
      and verdict == disposal.decide(record.rule.clause, record.dates, holds, today)
  }

  // Each unused hold gets one warning, in order, and no other hold does.
  claim if succeeds { report.warning.calls.size == unused.size }
  claim before report.warning(hold) { unused.get(report.warning.calls.size) == hold }

  // The closing counts are those of the verdicts.
  claim before report.Tally.summary(tally, day) {
    day == today and is_count_of(tally, all, policy, today)
  }

  var tally = report.Tally.new()
  for index, record in all {
    invariant is_count_of(tally, all[..index], policy, today)

    notices = coverage.notices_on(record, policy, today)
    holds = coverage.holds_on(record, notices)
    verdict = disposal.decide(record.rule.clause, record.dates, holds, today)
    tally.add(verdict)
    add(report.headline(record, holds, verdict, today))
    if not is_brief { add(report.details(record, notices, today)) }
  }

  for hold in unused { add(report.warning(hold)) }
  add(tally.summary(today))
}

fn print_problems(file_name: Str, found: [Problem]) {
  for problem in found {
    io.print_error(printf.replace_control_chars("{file_name}:{problem.line}: {problem.message}"))
  }
}

fn run(options: Options) {
  // Nothing is printed unless both files were read without a mistake, and then it's their
  // records and scopes.
  claim never uses Stdout except [io.with_stdout]
  claim before io.with_stdout(_) { records.parse returned _ }
  claim before write_report(all, used, _, _, _, _) {
    any records.parse(_, policy) returned parsed {
      identical(parsed[..], all)
        and identical(used, policy)
        and any schedule.parse(_) returned read { identical(read, policy) }
    }
  }

  claim before write_report(_, _, _, today, _, _) {
    options.today is not some(given) or today == given.day_number()
  }

  // The report warns of just the holds that are in force and cover none of its records.
  claim before write_report(all, _, unused, today, _, _) {
    any schedule.parse(_) returned policy {
      every name: Text {
        (any hold in unused { hold.name == name }) == coverage.is_unused(name, policy, all, today)
      }
    }
  }

  today = (options.today else local_date()).day_number()
  policy = parse_file(options.rules, schedule.parse)
  all = parse_file(options.records, source => records.parse(source, policy))
  unused = coverage.unused_holds(policy, all, today)
  io.with_stdout(add => write_report(all, policy, unused, today, options.brief, add))

  // These come last, so that a long report doesn't scroll them away.
  print_problems(options.rules.text(), unused.map(hold => hold.as_problem()))
}

fn main() -> u8 {
  options = cli.read<Options>("retain") catch e { return cli.report(e) }
  run(options) catch failure {
    return match failure {
      Mistakes(mistakes) => {
        print_problems(mistakes.file_name, mistakes.found.all)
        1
      }
      io.Error(e) => io.report(2, "retain: {e}")
      zone.UnknownZone(e) =>
        io.report(2, "retain: {system.unquoted_line(e.text())}. Give the date with --today")
    }
  }

  0
}
