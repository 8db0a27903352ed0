// These tests run the real main on a simulated machine.
import server/scenarios { CommandResult, run_command, start_command, write_file }
import ./model
import ./office { Office }

const rules = """
  fiscal year ends June 30
  event contract ends
  event audit
  hold Acme
  hold Tax: lifted 2026-03-31
  rule Contracts: keep until the later of
    seven years after the contract ends and
    two years after the audit
  """

const header = "record,rule,contract ends,audit,holds\n"

const rows = """
  C-1,Contracts,2015-03-01,2020-05-01,
  C-2,Contracts,2025-03-01,2026-05-01,
  C-3,Contracts,2015-03-01,,
  C-4,Contracts,2015-03-01,2020-05-01,Tax; Acme
  C-5,Contracts,2015-03-01,2020-05-01,Tax
  """

// The smallest useful schedule, which tests add to from line 3.
pub const boxes = "event created\nrule Files: keep until 7 years after created\n"

pub const full_today = "--today 2027-01-06"
pub const brief_today = "--today 2027-01-06 --brief"

fn with_files(rules_text: Str, records_text: Str, scene: fn()) {
  scenarios.run(
    main,
    autostart: false,
    files: [("rules", rules_text), ("records", records_text)],
    scene,
  )
}

pub fn run_on(rules_text: Str, records_text: Str, options: Str = "") -> CommandResult {
  var ran = CommandResult {}
  with_files(rules_text, records_text, () => { ran = run_command("rules records {options}") })
  ran
}

pub fn expect_run(rules_text: Str, records_text: Str, options: Str, expected: CommandResult) {
  expect run_on(rules_text, records_text, options) == expected
}

// The files are refused with just this one line, and get no verdicts.
pub fn expect_mistake(rules_text: Str, records_text: Str, line: Str) {
  expect_run(rules_text, records_text, brief_today, CommandResult {
    exit_code: 1,
    stderr: "{line}\n",
  })
}

test "each record gets a verdict" with scenarios {
  expected = """
    C-1: DESTROY. Disposal date: 2022-05-02.
    C-2: KEEP. Disposal date: 2032-03-02.
    C-3: WAITING for "audit". Soonest disposal date: 2029-01-07.
    C-4: ON HOLD. Waiting for "Acme" to be lifted.
    C-5: DESTROY. Disposal date: 2026-04-01.
    As of 2027-01-06: 2 to destroy, 1 to keep, 1 waiting, 1 on hold.

    """
  expect_run(rules, header + rows, brief_today, CommandResult { stdout: expected })
}

test "the reasoning comes below the verdict" with scenarios {
  expected = """
    C-5: DESTROY. Disposal date: 2026-04-01.
      Rule "Contracts" keeps it through:
      2022-05-01           the later of
      2022-03-01             7 years after
      2015-03-01               contract ends
      2022-05-01             2 years after  <- decides
      2020-05-01               audit
      Hold "Tax" was lifted on 2026-03-31.

    As of 2027-01-06: 2 to destroy, 1 to keep, 1 waiting, 1 on hold.

    """
  expect run_on(rules, header + rows, full_today).stdout.ends_with(expected)
}

test "a misspelled event points to its file and line, and nothing is cleared" with scenarios {
  message = `unknown event "adit". Did you mean "audit"?`
  with_files(rules, header + rows, () => {
    write_file("typo", rules.replace("the audit", "the adit"))
    expect run_command("typo records")
      == CommandResult { exit_code: 1, stderr: "typo:8: {message}\n" }

    write_file("typo", header.replace("audit", "adit") + rows)
    expect run_command("rules typo")
      == CommandResult { exit_code: 1, stderr: "typo:1: {message}\n" }
  })
}

test "a mistake in the last row stops the first from being cleared" with scenarios {
  listed = header + rows + "\nC-1,Contracts,,,Acme"
  expect_mistake(rules, listed, `records:7: the record "C-1" is already on line 2`)
}

test "a record's name can't forge a verdict" with scenarios {
  ran = run_on(rules, header + "\"A\nB\u{1b}[2K\",Contracts,,,Acme")
  expect ran.stdout.starts_with("A B\u{fffd}[2K: ON HOLD.")
}

test "a hold's name can't overwrite its warning" with scenarios {
  ran = run_on(rules + "\nhold A\u{1b}[2K", header + rows)
  expect ran.stdout.contains("\nWarning: the hold \"A\u{fffd}[2K\" is")
}

test "a bad command line or an unreadable file exits with 2" with scenarios {
  with_files(rules, header + rows, () => {
    expect run_command("rules x")
      == CommandResult { exit_code: 2, stderr: "retain: \"x\": no such file or folder\n" }
    expect run_command("rules").exit_code == 2
    expect run_command("rules records --today 2027-02-29").exit_code == 2
    expect run_command("--help").stdout.contains("usage")
  })
}

test "a reader that goes away ends the tool with 141" with scenarios {
  with_files(rules, header + rows, () => {
    process = start_command("rules records")
    process.close_output()
    expect process.wait_for_exit(1m) == 141
  })
}

fn expect_to_match_model(rule: model.Rule, case: model.Case) {
  ran = run_on(case.rules_text(rule), case.records_text(), "--today {model.text(case.today.date)}")
  expect ran.stdout.cut_text("As of").0 == "A: {case.verdict(rule)}\n" + case.reasoning("R", rule)
}

test "a verdict matches the model's" (rule: model.Rule, case: model.Case) with scenarios {
  expect_to_match_model(rule, case)
}

// Most generated cases have a hold, which hides what the rule came to.
test "a verdict with no holds matches the model's" (rule: model.Rule, case: model.Case)
    with scenarios {
  expect_to_match_model(rule, model.Case { ..case, holds: [:absent, :absent] })
}

// Few generated rules have an earlier-of clause deep inside another.
test "the marks in nested earlier-of clauses match the model's" (
  branches: [model.Rule; 4],
  case: model.Case,
) with scenarios {
  [a, b, c, d] = branches
  inner = model.Rule.earlier(b, c, none)
  middle: model.Rule =
    each(inner, :cutoff(:years(1, inner)), :later(d, inner, none), :earlier(d, inner, none))
  expect_to_match_model(:earlier(middle, a, inner), case)
}

fn expect_whole_report(office: Office, seed: u32, is_brief: Bool) {
  files = office.files(seed)
  options = "--today {model.text(office.today.date)}{if is_brief { " --brief" } else { "" }}"
  expect_run(files.rules.contents(), files.records.contents(), options, CommandResult {
    stdout: office.report(files.rules, is_brief),
    stderr: office.warnings(files.rules),
  })
}

test "the whole report matches the model's, however the files are laid out" (
  office: Office,
  seed: u32,
  is_brief: Bool,
) with scenarios {
  expect_whole_report(office, seed, is_brief)
}

// A scope puts many records on hold, which hides their dates.
test "the whole report matches the model's, with no scopes" (
  office: Office,
  seed: u32,
  is_brief: Bool,
) with scenarios {
  expect_whole_report(Office { ..office, scopes: [] }, seed, is_brief)
}

type Slip = added | dropped | changed | swapped

fn misspelled(name: Str, slip: Slip, position: u8) -> Text {
  at = Int(position) % (name.size - 1)
  (before, first, second, rest) =
    (name[..at], name[at..at + 1], name[at + 1..at + 2], name[at + 2..])
  match slip {
    :added => "{before}{first}z{second}{rest}"
    :dropped => "{before}{first}{rest}"
    :changed => "{before}z{second}{rest}"
    :swapped => "{before}{second}{first}{rest}"
  }
}

test "any misspelled name points to its line, and nothing is cleared" (
  office: Office,
  seed: u32,
  is_in_rules: Bool,
  which: u16,
  slip: Slip,
  position: u8,
) with scenarios {
  var files = office.files(seed)
  file_name = if is_in_rules or office.records.is_empty() { "rules" } else { "records" }
  edit draft = if file_name == "rules" { files.rules } else { files.records }
  mention = draft.mentions[Int(which) % draft.mentions.size]
  typo = misspelled(mention.name, slip, position)
  draft.rewrite(mention, typo)

  message = "unknown {mention.kind} \"{typo}\". Did you mean \"{mention.name}\"?"
  error = "{file_name}:{mention.line}: {message}"
  expect_mistake(files.rules.contents(), files.records.contents(), error)
}

// Changes one byte of the text, or drops it.
fn damaged(text: Str, position: u16, new_byte: u8?) -> Text {
  var bytes = copy text.bytes
  index = Int(position) % bytes.size
  if new_byte is some(byte) { bytes[index] = byte } else { _ = bytes.remove(index) }
  bytes.utf8_lossy()
}

test "no slip of one byte in either file clears the record that's on hold" (
  is_in_rules: Bool,
  position: u16,
  new_byte: u8?,
) {
  rules_text = if is_in_rules { damaged(rules, position, new_byte) } else { rules }
  records_text = if is_in_rules {
    header + rows
  } else {
    damaged(header + rows, position, new_byte)
  }

  today = (time.Date.of(2027, 1, 6) else panic("that's a date")).day_number()

  policy = schedule.parse(rules_text) catch _ { return }
  all = records.parse(records_text, policy) catch _ { return }
  for record in all {
    expect not report.details(record, record.holds, policy, today).is_empty()
    if record.id == "C-4" {
      expect disposal.decide(record.rule.clause, record.dates, record.holds, today) == :held
    }
  }
}

test "a mistake in a scope or a cell is never a smaller hold" with scenarios {
  source = """
    event created
    field department: "Sales", "Legal"
    rule Files: keep until 5 years after created
    hold Smith v. Acme
    scope Smith v. Acme:
    """
  listed = "record,rule,created,department,holds\nE-1,Files,2010-03-01,Sales,\n"
  misspelling = `unknown department value "Slaes". Did you mean "Sales"?`
  (body, row, error) = each(
    (
      "\n  created from 2005-01-01\n  and department is \"Legal\" or \"Slaes\"",
      "",
      "rules:7: {misspelling}",
    ),
    (` department is "Sales"`, "E-2,Files,2010-03-01,Legal; Slaes,\n", "records:3: {misspelling}"),
    (
      " department is \"Sales\"\n  and department is \"Legal\"",
      "",
      `rules:6: the scope already has a condition on "department"`,
    ),
    (" created from 2019-12-31 through 2005-01-01", "", "rules:5: the range ends before it starts"),
  )
  expect_mistake("{source}{body}\n", listed + row, error)
}
