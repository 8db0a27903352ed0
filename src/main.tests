// These tests run the real main on a simulated machine.
import server/scenarios { CommandResult, run_command, start_command, write_file }
import ./mistakes { hidden_row, number_sign, stray_line, use_semicolons }
import ./model
import ./office { Office }

const rules = """
  fiscal year ends June 30
  event contract ends
  event audit
  hold Acme
  hold Tax: lifted 2026-03-31
  rule Contracts: keep until the later of
    seven years after the contract ends and
    two years after the audit
  """

const header = "record,rule,contract ends,audit,holds\n"

const rows = """
  C-1,Contracts,2015-03-01,2020-05-01,
  C-2,Contracts,2025-03-01,2026-05-01,
  C-3,Contracts,2015-03-01,,
  C-4,Contracts,2015-03-01,2020-05-01,Tax; Acme
  C-5,Contracts,2015-03-01,2020-05-01,Tax
  """

// The smallest useful schedule, which tests add to from line 3.
pub const boxes = "event created\nrule Files: keep until 7 years after created\n"

pub const full_today = "--today 2027-01-06"
pub const brief_today = "--today 2027-01-06 --brief"

fn with_files(rules_text: Str, records_text: Str, scene: fn()) {
  scenarios.run(
    main,
    autostart: false,
    files: [("rules", rules_text), ("records", records_text)],
    scene,
  )
}

pub fn run_on(rules_text: Str, records_text: Str, options: Str = "") -> CommandResult {
  var ran = CommandResult {}
  with_files(rules_text, records_text, () => { ran = run_command("rules records {options}") })
  ran
}

pub fn expect_run(rules_text: Str, records_text: Str, options: Str, expected: CommandResult) {
  expect run_on(rules_text, records_text, options) == expected
}

// The files are refused with just this one line, and get no verdicts.
pub fn expect_mistake(rules_text: Str, records_text: Str, line: Str) {
  expect_run(rules_text, records_text, brief_today, CommandResult {
    exit_code: 1,
    stderr: "{line}\n",
  })
}

test "each record gets a verdict" with scenarios {
  expected = """
    C-1: DESTROY. Disposal date: 2022-05-02.
    C-2: KEEP. Disposal date: 2032-03-02.
    C-3: WAITING for "audit". Soonest disposal date: 2029-01-07.
    C-4: ON HOLD. Waiting for "Acme" to be lifted.
    C-5: DESTROY. Disposal date: 2026-04-01.
    As of 2027-01-06: 2 to destroy, 1 to keep, 1 waiting, 1 on hold.

    """
  expect_run(rules, header + rows, brief_today, CommandResult { stdout: expected })
}

test "the reasoning comes below the verdict" with scenarios {
  expected = """
    C-5: DESTROY. Disposal date: 2026-04-01.
      Rule "Contracts" keeps it through:
      2022-05-01           the later of
      2022-03-01             7 years after
      2015-03-01               contract ends
      2022-05-01             2 years after  <- decides
      2020-05-01               audit
      Hold "Tax" was lifted on 2026-03-31.

    As of 2027-01-06: 2 to destroy, 1 to keep, 1 waiting, 1 on hold.

    """
  expect run_on(rules, header + rows, full_today).stdout.ends_with(expected)
}

test "a misspelled event points to its file and line, and nothing is cleared" with scenarios {
  message = `unknown event "adit". Did you mean "audit"?`
  with_files(rules, header + rows, () => {
    write_file("typo", rules.replace("the audit", "the adit"))
    expect run_command("typo records")
      == CommandResult { exit_code: 1, stderr: "typo:8: {message}\n" }

    write_file("typo", header.replace("audit", "adit") + rows)
    expect run_command("rules typo")
      == CommandResult { exit_code: 1, stderr: "typo:1: {message}\n" }
  })
}

test "a mistake in the last row stops the first from being cleared" with scenarios {
  listed = header + rows + "\nC-1,Contracts,,,Acme"
  expect_mistake(rules, listed, `records:7: the record "C-1" is already on line 2`)
}

test "a hold that's in force and covers nothing gets a warning" with scenarios {
  source = boxes + "hold Tax: lifted 2026-03-31\nhold Acme\n"
  expect_run(source, "record,rule,holds\n", full_today, CommandResult {
    stdout: "Warning: the hold \"Acme\" is in force, but covers no record in this file.\n"
      + "As of 2027-01-06: 0 to destroy, 0 to keep, 0 waiting, 0 on hold.\n",
    stderr: "rules:4: warning: the hold \"Acme\" is in force, but no record names it\n",
  })
}

test "a record's name can't forge a verdict" with scenarios {
  ran = run_on(rules, header + "\"A\nB\u{1b}[2K\",Contracts,,,Acme")
  expect ran.stdout.starts_with("A B\u{fffd}[2K: ON HOLD.")
}

test "a hold's name can't overwrite its warning" with scenarios {
  ran = run_on(rules + "\nhold A\u{1b}[2K", header + rows)
  expect ran.stdout.contains("\nWarning: the hold \"A\u{fffd}[2K\" is")
}

test "a bad command line or an unreadable file exits with 2" with scenarios {
  with_files(rules, header + rows, () => {
    expect run_command("rules x")
      == CommandResult { exit_code: 2, stderr: "retain: \"x\": no such file or folder\n" }
    expect run_command("rules").exit_code == 2
    expect run_command("rules records --today 2027-02-29").exit_code == 2
    expect run_command("--help").stdout.contains("usage")
  })
}

test "a reader that goes away ends the tool with 141" with scenarios {
  with_files(rules, header + rows, () => {
    process = start_command("rules records")
    process.close_output()
    expect process.wait_for_exit(1m) == 141
  })
}

fn expect_to_match_model(rule: model.Rule, case: model.Case) {
  ran = run_on(case.rules_text(rule), case.records_text(), "--today {model.text(case.today.date)}")
  expect ran.stdout.cut_text("As of").0 == "A: {case.verdict(rule)}\n" + case.reasoning("R", rule)
}

test "a verdict matches the model's" (rule: model.Rule, case: model.Case) with scenarios {
  expect_to_match_model(rule, case)
}

// Most generated cases have a hold, which hides what the rule came to.
test "a verdict with no holds matches the model's" (rule: model.Rule, case: model.Case)
    with scenarios {
  expect_to_match_model(rule, model.Case { ..case, holds: [:absent, :absent] })
}

// Few generated rules have an earlier-of clause deep inside another.
test "the marks in nested earlier-of clauses match the model's" (
  branches: [model.Rule; 4],
  case: model.Case,
) with scenarios {
  [a, b, c, d] = branches
  inner = model.Rule.earlier(b, c, none)
  middle: model.Rule =
    each(inner, :cutoff(:years(1, inner)), :later(d, inner, none), :earlier(d, inner, none))
  expect_to_match_model(:earlier(middle, a, inner), case)
}

fn expect_whole_report(office: Office, seed: u32, is_brief: Bool) {
  files = office.files(seed)
  options = "--today {model.text(office.today.date)}{if is_brief { " --brief" } else { "" }}"
  expect_run(files.rules.contents(), files.records.contents(), options, CommandResult {
    stdout: office.report(files.rules, is_brief),
    stderr: office.warnings(files.rules),
  })
}

test "the whole report matches the model's, however the files are laid out" (
  office: Office,
  seed: u32,
  is_brief: Bool,
) with scenarios {
  expect_whole_report(office, seed, is_brief)
}

// A scope puts many records on hold, which hides their dates.
test "the whole report matches the model's, with no scopes" (
  office: Office,
  seed: u32,
  is_brief: Bool,
) with scenarios {
  expect_whole_report(Office { ..office, scopes: [] }, seed, is_brief)
}

type Slip = added | dropped | changed | swapped

fn misspelled(name: Str, slip: Slip, position: u8) -> Text {
  at = Int(position) % (name.size - 1)
  (before, first, second, rest) =
    (name[..at], name[at..at + 1], name[at + 1..at + 2], name[at + 2..])
  match slip {
    :added => "{before}{first}z{second}{rest}"
    :dropped => "{before}{first}{rest}"
    :changed => "{before}z{second}{rest}"
    :swapped => "{before}{second}{first}{rest}"
  }
}

test "any misspelled name points to its line, and nothing is cleared" (
  office: Office,
  seed: u32,
  is_in_rules: Bool,
  which: u16,
  slip: Slip,
  position: u8,
) with scenarios {
  var files = office.files(seed)
  file_name = if is_in_rules or office.records.is_empty() { "rules" } else { "records" }
  edit draft = if file_name == "rules" { files.rules } else { files.records }
  mention = draft.mentions[Int(which) % draft.mentions.size]
  typo = misspelled(mention.name, slip, position)
  draft.rewrite(mention, typo)

  message = "unknown {mention.kind} \"{typo}\". Did you mean \"{mention.name}\"?"
  error = "{file_name}:{mention.line}: {message}"
  expect_mistake(files.rules.contents(), files.records.contents(), error)
}

// Changes one byte of the text, or drops it.
fn damaged(text: Str, position: u16, new_byte: u8?) -> Text {
  var bytes = copy text.bytes
  index = Int(position) % bytes.size
  if new_byte is some(byte) { bytes[index] = byte } else { _ = bytes.remove(index) }
  bytes.utf8_lossy()
}

test "no slip of one byte in either file clears the record that's on hold" (
  is_in_rules: Bool,
  position: u16,
  new_byte: u8?,
) {
  rules_text = if is_in_rules { damaged(rules, position, new_byte) } else { rules }
  records_text = if is_in_rules {
    header + rows
  } else {
    damaged(header + rows, position, new_byte)
  }

  today = (time.Date.of(2027, 1, 6) else panic("that's a date")).day_number()

  policy = schedule.parse(rules_text) catch _ { return }
  all = records.parse(records_text, policy) catch _ { return }
  for record in all {
    expect not report.details(record, record.holds, policy, today).is_empty()
    if record.id == "C-4" {
      expect disposal.decide(record.rule.clause, record.dates, record.holds, today) == :held
    }
  }
}

const claim_events = "event opened\nevent closed\nevent reviewed\n"

const one_claim =
  "record,rule,opened,closed,reviewed\nK-1,Claims,2010-01-01,2010-01-01,2010-01-01\n"

test "what's left of a commented-out rule doesn't join the rule above" with scenarios {
  source = """
    rule Claims: keep until the earlier of 30 years after opened
      and 30 years after closed
    # rule Memos: keep until the later of opened
      and 1 year after reviewed
    """
  expect_mistake(claim_events + source, one_claim, "rules:7: {stray_line}")
}

test "other comments can be inside a rule, and a whole rule can be commented out" with scenarios {
  source = """
    # Claims files
    rule Claims: keep until the earlier of 30 years after opened  # by statute
      # and by policy

      and 30 years after closed
    # rule Memos: keep until the later of opened
      # and 1 year after reviewed
    """
  expect_run(claim_events + source, one_claim, brief_today, CommandResult {
    stdout: "K-1: KEEP. Disposal date: 2040-01-02.\n"
      + "As of 2027-01-06: 0 to destroy, 1 to keep, 0 waiting, 0 on hold.\n",
  })
}

test "the report warns of each forgotten hold, in the schedule's order" with scenarios {
  holds = """
    hold Zeta audit
    hold Old case: lifted 2027-01-05
    hold Acme claim: lifted 2027-01-06
    hold Smith v. Acme
    """
  listed = """
    record,rule,created,holds
    L-1,Files,2010-03-01,
    L-2,Files,2010-03-01,Smith v. Acme
    """
  stdout = """
    L-1: DESTROY. Disposal date: 2017-03-02.
    L-2: ON HOLD. Waiting for "Smith v. Acme" to be lifted.
    Warning: the hold "Zeta audit" is in force, but covers no record in this file.
    Warning: the hold "Acme claim" is in force, but covers no record in this file.
    As of 2027-01-06: 1 to destroy, 0 to keep, 0 waiting, 1 on hold.

    """
  stderr = """
    rules:3: warning: the hold "Zeta audit" is in force, but no record names it
    rules:5: warning: the hold "Acme claim" is in force, but no record names it

    """
  expect_run(boxes + holds, listed, brief_today, CommandResult { stdout, stderr })
}

test "a forgotten hold comes below the reasoning" with scenarios {
  listed = "record,rule,created,holds\nL-1,Files,2010-03-01,\n"
  stdout = """
    L-1: DESTROY. Disposal date: 2017-03-02.
      Rule "Files" keeps it through:
      2017-03-01           7 years after
      2010-03-01             created

    Warning: the hold "Smith v. Acme" is in force, but covers no record in this file.
    As of 2027-01-06: 1 to destroy, 0 to keep, 0 waiting, 0 on hold.

    """
  expect_run(boxes + "hold Smith v. Acme\n", listed, full_today, CommandResult {
    stdout,
    stderr: "rules:3: warning: the hold \"Smith v. Acme\" is in force, but no record names it\n",
  })
}

test "a hold covers the records in its scope" with scenarios {
  source = """
    event created
    field department: "Sales", "Legal", "Research and Development"
    rule Contracts: keep until 5 years after created
    rule Invoices: keep until 5 years after created
    rule Memos: keep until 1 year after created
    hold Smith v. Acme
    scope Smith v. Acme:
      rule is "Contracts" or "Invoices"
      and department is "Sales"
      and created from 2015-01-01 through 2019-12-31
    """
  listed = """
    record,rule,created,department,holds
    A-1,Contracts,2014-12-31,Sales,
    A-2,Contracts,2015-01-01,Sales,
    A-3,Invoices,2019-12-31,legal; SALES,
    A-4,Invoices,2020-01-01,Sales,
    A-5,Contracts,2017-03-01,Research and Development,
    A-6,Memos,2017-03-01,Sales,
    A-7,Memos,2017-03-01,Legal,Smith v. Acme
    """
  stdout = """
    A-1: DESTROY. Disposal date: 2020-01-01.
    A-2: ON HOLD. Waiting for "Smith v. Acme" to be lifted.
    A-3: ON HOLD. Waiting for "Smith v. Acme" to be lifted.
    A-4: DESTROY. Disposal date: 2025-01-02.
    A-5: DESTROY. Disposal date: 2022-03-02.
    A-6: DESTROY. Disposal date: 2018-03-02.
    A-7: ON HOLD. Waiting for "Smith v. Acme" to be lifted.
    As of 2027-01-06: 4 to destroy, 0 to keep, 0 waiting, 3 on hold.

    """
  expect_run(source, listed, brief_today, CommandResult { stdout })
}

test "only what's known puts a record outside a scope" with scenarios {
  source = """
    event closed
    event released from custody
    field department: "Sales", "Research and Development"
    field custodian: "Lee, A.", "Okafor, B."
    rule Files: keep until 5 years after closed
    hold Inquiry
    scope Inquiry: department is "research and development" and custodian is "Lee, A."
      and released from custody through 2012-06-30
    """
  listed = """
    record,rule,closed,released from custody,department,holds
    B-1,Files,2010-03-01,2012-06-30,Research and Development,
    B-2,Files,2010-03-01,2012-07-01,,
    B-3,Files,2010-03-01,,,
    B-4,Files,2010-03-01,,Sales,
    B-5,Files,2010-03-01,2027-01-07,Research and Development,
    B-6,Files,2010-03-01,2027-01-06,Research and Development,
    """
  stdout = """
    B-1: ON HOLD. Waiting for "Inquiry" to be lifted.
    B-2: DESTROY. Disposal date: 2015-03-02.
    B-3: ON HOLD. Waiting for "Inquiry" to be lifted.
    B-4: DESTROY. Disposal date: 2015-03-02.
    B-5: ON HOLD. Waiting for "Inquiry" to be lifted.
    B-6: DESTROY. Disposal date: 2015-03-02.
    As of 2027-01-06: 3 to destroy, 0 to keep, 0 waiting, 3 on hold.

    """
  expect_run(source, listed, brief_today, CommandResult { stdout })
}

test "a hold acts the same by its scope as by a row" with scenarios {
  source = """
    scope Audit: rule is "Invoices"
    scope Merger: all records
    scope Zeta claim: rule is "Invoices"
    scope Old case: created through 1999-12-31
    event created
    rule Invoices: keep until 5 years after created
    rule Memos: keep until 1 year after created
    hold Zeta claim
    hold Audit: lifted 2027-01-06
    hold Merger: lifted 2026-03-31
    hold Old case
    hold Patent suit
    """
  listed = """
    record,rule,created,holds
    D-1,Invoices,2010-03-01,
    D-2,Invoices,2010-03-01,Patent suit; Audit
    D-3,Memos,2010-03-01,
    D-4,Memos,2026-03-01,
    """
  stdout = """
    D-1: ON HOLD. Waiting for "Zeta claim", "Audit" to be lifted.
    D-2: ON HOLD. Waiting for "Patent suit", "Audit", "Zeta claim" to be lifted.
    D-3: DESTROY. Disposal date: 2026-04-01.
    D-4: KEEP. Disposal date: 2027-03-02.
    Warning: the hold "Old case" is in force, but covers no record in this file.
    As of 2027-01-06: 1 to destroy, 1 to keep, 0 waiting, 2 on hold.

    """
  stderr = "rules:11: warning: the hold \"Old case\" is in force, but no record names it\n"
  expect_run(source, listed, brief_today, CommandResult { stdout, stderr })
}

test "a mistake in a scope or a cell is never a smaller hold" with scenarios {
  source = """
    event created
    field department: "Sales", "Legal"
    rule Files: keep until 5 years after created
    hold Smith v. Acme
    scope Smith v. Acme:
    """
  listed = "record,rule,created,department,holds\nE-1,Files,2010-03-01,Sales,\n"
  misspelling = `unknown department value "Slaes". Did you mean "Sales"?`
  (body, row, error) = each(
    (
      "\n  created from 2005-01-01\n  and department is \"Legal\" or \"Slaes\"",
      "",
      "rules:7: {misspelling}",
    ),
    (` department is "Sales"`, "E-2,Files,2010-03-01,Legal; Slaes,\n", "records:3: {misspelling}"),
    (
      " department is \"Sales\"\n  and department is \"Legal\"",
      "",
      `rules:6: the scope already has a condition on "department"`,
    ),
    (" created from 2019-12-31 through 2005-01-01", "", "rules:5: the range ends before it starts"),
  )
  expect_mistake("{source}{body}\n", listed + row, error)
}

test "the reasoning gives the scope that a record is in, or may be in" with scenarios {
  source = """
    event created
    event closed
    field department: "Sales", "Legal"
    rule Files: keep until 5 years after closed
    hold Smith v. Acme
    scope smith v. acme:
      DEPARTMENT is "Sales" and Created from 2005-01-01
    scope Smith v. Acme: department is "Legal"
    """
  listed = """
    record,rule,created,closed,department,holds
    C-1,Files,2005-01-01,2010-03-01,Sales,
    C-2,Files,,2010-03-01,,
    C-3,Files,,2010-03-01,Sales; Legal,
    C-4,Files,2004-12-31,2010-03-01,,
    C-5,Files,2005-01-01,2010-03-01,Sales,Smith v. Acme
    """
  stdout = """
    C-1: ON HOLD. Waiting for "Smith v. Acme" to be lifted.
      Rule "Files" keeps it through:
      2015-03-01           5 years after
      2010-03-01             closed
      Hold "Smith v. Acme" hasn't been lifted.
        In the scope on line 6.

    C-2: ON HOLD. Waiting for "Smith v. Acme" to be lifted.
      Rule "Files" keeps it through:
      2015-03-01           5 years after
      2010-03-01             closed
      Hold "Smith v. Acme" hasn't been lifted.
        May be in the scope on line 6. Not known: "department", "created".

    C-3: ON HOLD. Waiting for "Smith v. Acme" to be lifted.
      Rule "Files" keeps it through:
      2015-03-01           5 years after
      2010-03-01             closed
      Hold "Smith v. Acme" hasn't been lifted.
        In the scope on line 8.

    C-4: ON HOLD. Waiting for "Smith v. Acme" to be lifted.
      Rule "Files" keeps it through:
      2015-03-01           5 years after
      2010-03-01             closed
      Hold "Smith v. Acme" hasn't been lifted.
        May be in the scope on line 8. Not known: "department".

    C-5: ON HOLD. Waiting for "Smith v. Acme" to be lifted.
      Rule "Files" keeps it through:
      2015-03-01           5 years after
      2010-03-01             closed
      Hold "Smith v. Acme" hasn't been lifted.

    As of 2027-01-06: 0 to destroy, 0 to keep, 0 waiting, 5 on hold.

    """
  expect_run(source, listed, full_today, CommandResult { stdout })
}

test "a hold covers a year or a month that's in its range" with scenarios {
  source =
    boxes + "hold Smith v. Acme\nscope Smith v. Acme: created from 2010-01-01 through 2014-12-31\n"
  listed = """
    record,rule,created,holds
    D-1,Files,2008,
    D-2,Files,2012,
    D-3,Files,2013-07,
    D-4,Files,2016-05,
    D-5,Files,2008,Smith v. Acme
    """
  stdout = """
    D-1: DESTROY. Disposal date: 2016-01-01.
    D-2: ON HOLD. Waiting for "Smith v. Acme" to be lifted.
    D-3: ON HOLD. Waiting for "Smith v. Acme" to be lifted.
    D-4: DESTROY. Disposal date: 2023-06-01.
    D-5: ON HOLD. Waiting for "Smith v. Acme" to be lifted.
    As of 2027-01-06: 2 to destroy, 0 to keep, 0 waiting, 3 on hold.

    """
  expect_run(source, listed, brief_today, CommandResult { stdout })
}

test "a year or a month is outside a range only if all its days are" with scenarios {
  inside = "In the scope on line 4."
  unsure = `May be in the scope on line 4. Not known: "created".`
  outside = "F-1: DESTROY."
  (range, cell, expected) = each(
    ("through 2015-06-30", "2015", unsure),
    ("through 2015-01-01", "2015", unsure),
    ("through 2014-12-31", "2015", outside),
    ("from 2015-12-31", "2015", unsure),
    ("from 2016-01-01", "2015", outside),
    ("from 2015-01-01 through 2015-12-31", "2015", inside),
    ("from 2015-03-10 through 2015-03-10", "2015", unsure),
    ("from 2015-03-10 through 2015-03-10", "2015-03", unsure),
    ("through 2015-03-01", "2015-03", unsure),
    ("through 2015-02-28", "2015-03", outside),
    ("from 2015-04-01", "2015-03", outside),
    ("from 2015-03-01 through 2015-03-31", "2015-03", inside),
    // This year hasn't ended, so the event hasn't happened.
    ("through 2015-06-30", "2027", unsure),
  )
  source = boxes + "hold Acme\nscope Acme: created {range}\n"
  stdout = run_on(source, "record,rule,created,holds\nF-1,Files,{cell},\n", full_today).stdout
  expect stdout.contains(expected)
  expect stdout.starts_with("F-1: ON HOLD.") == (expected != outside)
  expect stdout.contains("Warning: ") == (expected == outside)
}

test "the reasoning says which dates were filled out" with scenarios {
  source = """
    event created
    event closed
    rule Files: keep until the later of created and closed
    """
  listed = """
    record,rule,created,closed
    B-1,Files,2023-02,2024-02
    B-2,Files,2015,2015-11-30
    """
  stdout = """
    B-1: DESTROY. Disposal date: 2024-03-01.
      Rule "Files" keeps it through:
      2024-02-29           the later of
      2023-02-28             created (given as 2023-02)
      2024-02-29             closed (given as 2024-02)  <- decides

    B-2: DESTROY. Disposal date: 2016-01-01.
      Rule "Files" keeps it through:
      2015-12-31           the later of
      2015-12-31             created (given as 2015)  <- decides
      2015-11-30             closed

    As of 2027-01-06: 2 to destroy, 0 to keep, 0 waiting, 0 on hold.

    """
  expect_run(source, listed, full_today, CommandResult { stdout })
}

test "a number sign doesn't drop the rest of a rule" with scenarios {
  source = """
    event created
    event audit
    event closed
    rule Audits:
      keep until the later of created and audit #2 and closed
    """
  listed = "record,rule,created,audit,closed\nA,Audits,2010,2011,\n"
  expect_mistake(source, listed, "rules:5: {number_sign}")
}

test "a number sign doesn't send a scope to another hold" with scenarios {
  source = """
    hold Tax audit: lifted 2020-01-01
    scope Tax audit{each(" #2", "# 2", "#2")}:
      all records
    """
  listed = "record,rule,created,holds\nA,Files,2010,\n"
  expect_mistake(boxes + source, listed, "rules:4: {number_sign}")
}

test "a comment's text and the records can have number signs" with scenarios {
  source = """
    #### Schedule #4
    event created #
    event closed\t# see memo#7
    #event audit
    rule Files: keep until the later of 7 years after created  # policy #12
      # and by item #3:
      and 20 years after closed
    """
  listed = "record,rule,created,closed,#box\nFile #1,Files,2010,2011,#9\n"
  expect_run(source, listed, brief_today, CommandResult {
    stdout: "File #1: KEEP. Disposal date: 2032-01-01.\n"
      + "As of 2027-01-06: 0 to destroy, 1 to keep, 0 waiting, 0 on hold.\n",
  })
}

test "ditto marks don't join two rows" with scenarios {
  listed = """
    record,rule,created,# location,holds
    Z,Files,2010,Box 1,Smith
    A,Files,2010,",Smith
    B,Files,2010,",
    """
  expect_mistake(boxes + "hold Smith\n", listed, "records:3: {hidden_row}")
}

const departments = """
  field department: "Legal", "Operations", "Legal Operations"
  hold Smith
  scope Smith: department is "Legal"
  """

test "two values on two lines aren't read as a third" with scenarios {
  listed = """
    record,rule,created,department,holds
    Z,Files,2010,Legal,
    A,Files,2010,"Legal
    Operations",
    """
  expect_mistake(boxes + departments, listed, "records:3: \"Legal Operations\" {use_semicolons}")
}

test "two holds on two lines aren't read as a third" with scenarios {
  holds = "hold Smith\nhold Tax audit\nhold Smith tax audit: lifted 2020-01-01\n"
  listed = """
    record,rule,created,holds
    Z,Files,2010,Smith; Tax audit
    A,Files,2010,"Smith
    Tax audit"
    """
  expect_mistake(boxes + holds, listed, "records:3: \"Smith Tax audit\" {use_semicolons}")
}

test "a list with semicolons, or a note with few commas, can be on two lines" with scenarios {
  listed = """
    record,rule,created,department,# note,holds
    A,Files,2010,"Operations;
    Legal
    ","a, b, c, d, e, f, g",
    B,Files,2010,Legal Operations,"Boxes 1, 2, 3
    Shelves 4, 5, 6",
    """
  stdout = """
    A: ON HOLD. Waiting for "Smith" to be lifted.
    B: DESTROY. Disposal date: 2018-01-01.
    As of 2027-01-06: 1 to destroy, 0 to keep, 0 waiting, 1 on hold.

    """
  expect_run(boxes + departments, listed, brief_today, CommandResult { stdout })
}

test "nothing could come first inside a branch that can't come sooner" with scenarios {
  source = """
    event a
    event b
    event c
    rule R: keep until the earlier of 1 year after a and 5 years after (the earlier of b and c)
    """
  stdout = """
    A: DESTROY. Disposal date: 2022-01-01.
      Rule "R" keeps it through:
      2021-12-31           the earlier of
      2021-12-31             1 year after  <- decides
      2020-12-31               a (given as 2020)
      2032-01-06 or later    5 years after  <- can't come sooner
      2027-01-06 or later      the earlier of
      2027-01-06 or later        b (hasn't happened)
      2027-01-06 or later        c (hasn't happened)

    B: WAITING for "a", "b", "c". Soonest disposal date: 2028-01-07.
      Rule "R" keeps it through:
      2028-01-06 or later  the earlier of
      2028-01-06 or later    1 year after  <- could come first
      2027-01-06 or later      a (hasn't happened)
      2032-01-06 or later    5 years after  <- could come first
      2027-01-06 or later      the earlier of
      2027-01-06 or later        b (hasn't happened)  <- could come first
      2027-01-06 or later        c (hasn't happened)  <- could come first

    As of 2027-01-06: 1 to destroy, 0 to keep, 1 waiting, 0 on hold.

    """
  listed = "record,rule,a\nA,R,2020\nB,R,\n"
  expect_run(source, listed, full_today, CommandResult { stdout })
}
