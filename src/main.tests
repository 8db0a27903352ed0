// These tests run the real main on a simulated machine. Those here are about the command as a
// whole, and tests/ has a file for each group of rules, which uses the helpers below.
import server/scenarios { CommandResult, run_command, start_command, write_file }

const rules = """
  fiscal year ends June 30
  event contract ends
  event audit
  hold Acme
  hold Tax: lifted 2026-03-31
  rule Contracts: keep until the later of
    seven years after the contract ends and
    two years after the audit
  """

const header = "record,rule,contract ends,audit,holds\n"

const rows = """
  C-1,Contracts,2015-03-01,2020-05-01,
  C-2,Contracts,2025-03-01,2026-05-01,
  C-3,Contracts,2015-03-01,,
  C-4,Contracts,2015-03-01,2020-05-01,Tax; Acme
  C-5,Contracts,2015-03-01,2020-05-01,Tax
  """

// The smallest useful schedule, which tests add to from line 3.
pub const boxes = "event created\nrule Files: keep until 7 years after created\n"

pub const full_today = "--today 2027-01-06"
pub const brief_today = "--today 2027-01-06 --brief"

fn with_files(rules_text: Str, records_text: Str, scene: fn()) {
  scenarios.run(
    main,
    autostart: false,
    files: [("rules", rules_text), ("records", records_text)],
    scene,
  )
}

pub fn run_on(rules_text: Str, records_text: Str, options: Str = "") -> CommandResult {
  var ran = CommandResult {}
  with_files(rules_text, records_text, () => { ran = run_command("rules records {options}") })
  ran
}

pub fn expect_run(rules_text: Str, records_text: Str, options: Str, expected: CommandResult) {
  expect run_on(rules_text, records_text, options) == expected
}

// The files are refused with just this one line, and get no verdicts.
pub fn expect_mistake(rules_text: Str, records_text: Str, line: Str) {
  expect_run(rules_text, records_text, brief_today, CommandResult {
    exit_code: 1,
    stderr: "{line}\n",
  })
}

test "each record gets a verdict" with scenarios {
  expected = """
    C-1: DESTROY. Disposal date: 2022-05-02.
    C-2: KEEP. Disposal date: 2032-03-02.
    C-3: WAITING for "audit". Soonest disposal date: 2029-01-07.
    C-4: ON HOLD. Waiting for "Acme" to be lifted.
    C-5: DESTROY. Disposal date: 2026-04-01.
    As of 2027-01-06: 2 to destroy, 1 to keep, 1 waiting, 1 on hold.

    """
  expect_run(rules, header + rows, brief_today, CommandResult { stdout: expected })
}

test "the reasoning comes below the verdict" with scenarios {
  expected = """
    C-5: DESTROY. Disposal date: 2026-04-01.
      Rule "Contracts" keeps it through:
      2022-05-01           the later of
      2022-03-01             7 years after
      2015-03-01               contract ends
      2022-05-01             2 years after  <- decides
      2020-05-01               audit
      Hold "Tax" was lifted on 2026-03-31.

    As of 2027-01-06: 2 to destroy, 1 to keep, 1 waiting, 1 on hold.

    """
  expect run_on(rules, header + rows, full_today).stdout.ends_with(expected)
}

test "a misspelled event points to its file and line, and nothing is cleared" with scenarios {
  message = `unknown event "adit". Did you mean "audit"?`
  with_files(rules, header + rows, () => {
    write_file("typo", rules.replace("the audit", "the adit"))
    expect run_command("typo records")
      == CommandResult { exit_code: 1, stderr: "typo:8: {message}\n" }

    write_file("typo", header.replace("audit", "adit") + rows)
    expect run_command("rules typo")
      == CommandResult { exit_code: 1, stderr: "typo:1: {message}\n" }
  })
}

test "a mistake in the last row stops the first from being cleared" with scenarios {
  listed = header + rows + "\nC-1,Contracts,,,Acme"
  expect_mistake(rules, listed, `records:7: the record "C-1" is already on line 2`)
}

test "a record's name can't forge a verdict" with scenarios {
  ran = run_on(rules, header + "\"A\nB\u{1b}[2K\",Contracts,,,Acme")
  expect ran.stdout.starts_with("A B\u{fffd}[2K: ON HOLD.")
}

test "a hold's name can't overwrite its warning" with scenarios {
  ran = run_on(rules + "\nhold A\u{1b}[2K", header + rows)
  expect ran.stdout.contains("\nWarning: the hold \"A\u{fffd}[2K\" is")
}

test "a bad command line or an unreadable file exits with 2" with scenarios {
  with_files(rules, header + rows, () => {
    expect run_command("rules x")
      == CommandResult { exit_code: 2, stderr: "retain: \"x\": no such file or folder\n" }
    expect run_command("rules").exit_code == 2
    expect run_command("rules records --today 2027-02-29").exit_code == 2
    expect run_command("--help").stdout.contains("usage")
  })
}

test "a reader that goes away ends the tool with 141" with scenarios {
  with_files(rules, header + rows, () => {
    process = start_command("rules records")
    process.close_output()
    expect process.wait_for_exit(1m) == 141
  })
}

// Changes one byte of the text, or drops it.
fn damaged(text: Str, position: u16, new_byte: u8?) -> Text {
  var bytes = copy text.bytes
  index = Int(position) % bytes.size
  if new_byte is some(byte) { bytes[index] = byte } else { _ = bytes.remove(index) }
  bytes.utf8_lossy()
}

test "no slip of one byte in either file clears the record that's on hold" (
  is_in_rules: Bool,
  position: u16,
  new_byte: u8?,
) {
  rules_text = if is_in_rules { damaged(rules, position, new_byte) } else { rules }
  records_text = if is_in_rules {
    header + rows
  } else {
    damaged(header + rows, position, new_byte)
  }

  today = (time.Date.of(2027, 1, 6) else panic("that's a date")).day_number()

  policy = schedule.parse(rules_text) catch _ { return }
  all = records.parse(records_text, policy) catch _ { return }
  for record in all {
    expect not report.details(record, [], today).is_empty()
    if record.id == "C-4" {
      expect disposal.decide(record.rule.clause, record.dates, record.holds, today) == :held
    }
  }
}
