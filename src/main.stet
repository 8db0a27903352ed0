// The command. Both files are checked in full before any verdict is printed.
import cli
import io
import printf
import system
import time
import zone
import ./calendar { Day }
import ./disposal
import ./problems { Problem, Problems }
import ./records { Record }
import ./report
import ./schedule

// Works out when each record may be destroyed.
data Options {
  rules: cli.File,    // the retention schedule
  records: cli.File,  // a CSV file of records and their event dates
  today: time.Date?,  // as YYYY-MM-DD, in place of this computer's date
  brief: Bool,        // print one line for each record, without the reasoning
}

Options is cli.Cli {
  rules as "RULES", records as "RECORDS", today as "--today DATE"
}

type Mistakes { file_name: Text, found: Problems }

fn parse_file<T: Owned>(file: cli.File, parse: fn(Str) -> T fails Problems) -> T {
  source = io.read_text(file.path())
  parse(source) catch found { fail Mistakes { file_name: file.text(), found } }
}

fn local_date() -> time.Date { zone.local(system.time_zone()).to_local(Clock.now()).date }

fn print_report(all: [Record], today: Day, is_brief: Bool) {
  io.with_stdout(add => {
    var tally = report.Tally.new()
    for record in all {
      verdict = disposal.decide(record.rule.clause, record.dates, record.holds, today)
      tally.add(verdict)
      add(report.headline(record, verdict, today))
      if not is_brief { add(report.details(record, today)) }
    }

    add(tally.summary(today))
  })
}

fn print_problems(file_name: Str, found: [Problem]) {
  for problem in found {
    io.print_error(printf.replace_control_chars("{file_name}:{problem.line}: {problem.message}"))
  }
}

fn run(options: Options) {
  today = (options.today else local_date()).day_number()
  policy = parse_file(options.rules, schedule.parse)
  all = parse_file(options.records, source => records.parse(source, policy))
  print_report(all, today, options.brief)

  // These come last, so that a long report doesn't scroll them away.
  print_problems(options.rules.text(), records.unused_hold_warnings(policy, all, today))
}

fn main() -> u8 {
  options = cli.read<Options>("retain") catch e { return cli.report(e) }
  run(options) catch failure {
    return match failure {
      Mistakes(mistakes) => {
        print_problems(mistakes.file_name, mistakes.found.all)
        1
      }
      io.Error(e) => io.report(2, "retain: {e}")
      zone.UnknownZone(e) =>
        io.report(2, "retain: {system.unquoted_line(e.text())}. Give the date with --today")
    }
  }

  0
}
