// The command on holds: the records that a scope covers, and the warning if a hold covers none.
import server/scenarios { CommandResult }
import ../main { boxes, brief_today, expect_run, full_today, run_on }

test "a hold covers the records in its scope" with scenarios {
  source = """
    event created
    field department: "Sales", "Legal", "Research and Development"
    rule Contracts: keep until 5 years after created
    rule Invoices: keep until 5 years after created
    rule Memos: keep until 1 year after created
    hold Smith v. Acme
    scope Smith v. Acme:
      rule is "Contracts" or "Invoices"
      and department is "Sales"
      and created from 2015-01-01 through 2019-12-31
    """
  listed = """
    record,rule,created,department,holds
    A-1,Contracts,2014-12-31,Sales,
    A-2,Contracts,2015-01-01,Sales,
    A-3,Invoices,2019-12-31,legal; SALES,
    A-4,Invoices,2020-01-01,Sales,
    A-5,Contracts,2017-03-01,Research and Development,
    A-6,Memos,2017-03-01,Sales,
    A-7,Memos,2017-03-01,Legal,Smith v. Acme
    """
  stdout = """
    A-1: DESTROY. Disposal date: 2020-01-01.
    A-2: ON HOLD. Waiting for "Smith v. Acme" to be lifted.
    A-3: ON HOLD. Waiting for "Smith v. Acme" to be lifted.
    A-4: DESTROY. Disposal date: 2025-01-02.
    A-5: DESTROY. Disposal date: 2022-03-02.
    A-6: DESTROY. Disposal date: 2018-03-02.
    A-7: ON HOLD. Waiting for "Smith v. Acme" to be lifted.
    As of 2027-01-06: 4 to destroy, 0 to keep, 0 waiting, 3 on hold.

    """
  expect_run(source, listed, brief_today, CommandResult { stdout })
}

test "only what's known puts a record outside a scope" with scenarios {
  source = """
    event closed
    event released from custody
    field department: "Sales", "Research and Development"
    field custodian: "Lee, A.", "Okafor, B."
    rule Files: keep until 5 years after closed
    hold Inquiry
    scope Inquiry: department is "research and development" and custodian is "Lee, A."
      and released from custody through 2012-06-30
    """
  listed = """
    record,rule,closed,released from custody,department,holds
    B-1,Files,2010-03-01,2012-06-30,Research and Development,
    B-2,Files,2010-03-01,2012-07-01,,
    B-3,Files,2010-03-01,,,
    B-4,Files,2010-03-01,,Sales,
    B-5,Files,2010-03-01,2027-01-07,Research and Development,
    B-6,Files,2010-03-01,2027-01-06,Research and Development,
    """
  stdout = """
    B-1: ON HOLD. Waiting for "Inquiry" to be lifted.
    B-2: DESTROY. Disposal date: 2015-03-02.
    B-3: ON HOLD. Waiting for "Inquiry" to be lifted.
    B-4: DESTROY. Disposal date: 2015-03-02.
    B-5: ON HOLD. Waiting for "Inquiry" to be lifted.
    B-6: DESTROY. Disposal date: 2015-03-02.
    As of 2027-01-06: 3 to destroy, 0 to keep, 0 waiting, 3 on hold.

    """
  expect_run(source, listed, brief_today, CommandResult { stdout })
}

test "a hold acts the same by its scope as by a row" with scenarios {
  source = """
    scope Audit: rule is "Invoices"
    scope Merger: all records
    scope Zeta claim: rule is "Invoices"
    scope Old case: created through 1999-12-31
    event created
    rule Invoices: keep until 5 years after created
    rule Memos: keep until 1 year after created
    hold Zeta claim
    hold Audit: lifted 2027-01-06
    hold Merger: lifted 2026-03-31
    hold Old case
    hold Patent suit
    """
  listed = """
    record,rule,created,holds
    D-1,Invoices,2010-03-01,
    D-2,Invoices,2010-03-01,Patent suit; Audit
    D-3,Memos,2010-03-01,
    D-4,Memos,2026-03-01,
    """
  stdout = """
    D-1: ON HOLD. Waiting for "Zeta claim", "Audit" to be lifted.
    D-2: ON HOLD. Waiting for "Patent suit", "Audit", "Zeta claim" to be lifted.
    D-3: DESTROY. Disposal date: 2026-04-01.
    D-4: KEEP. Disposal date: 2027-03-02.
    Warning: the hold "Old case" is in force, but covers no record in this file.
    As of 2027-01-06: 1 to destroy, 1 to keep, 0 waiting, 2 on hold.

    """
  stderr = "rules:11: warning: the hold \"Old case\" is in force, but no record names it\n"
  expect_run(source, listed, brief_today, CommandResult { stdout, stderr })
}

test "a hold covers a year or a month that's in its range" with scenarios {
  source =
    boxes + "hold Smith v. Acme\nscope Smith v. Acme: created from 2010-01-01 through 2014-12-31\n"
  listed = """
    record,rule,created,holds
    D-1,Files,2008,
    D-2,Files,2012,
    D-3,Files,2013-07,
    D-4,Files,2016-05,
    D-5,Files,2008,Smith v. Acme
    """
  stdout = """
    D-1: DESTROY. Disposal date: 2016-01-01.
    D-2: ON HOLD. Waiting for "Smith v. Acme" to be lifted.
    D-3: ON HOLD. Waiting for "Smith v. Acme" to be lifted.
    D-4: DESTROY. Disposal date: 2023-06-01.
    D-5: ON HOLD. Waiting for "Smith v. Acme" to be lifted.
    As of 2027-01-06: 2 to destroy, 0 to keep, 0 waiting, 3 on hold.

    """
  expect_run(source, listed, brief_today, CommandResult { stdout })
}

test "a year or a month is outside a range only if all its days are" with scenarios {
  inside = "In the scope on line 4."
  unsure = `May be in the scope on line 4. Not known: "created".`
  outside = "F-1: DESTROY."
  (range, cell, expected) = each(
    ("through 2015-06-30", "2015", unsure),
    ("through 2015-01-01", "2015", unsure),
    ("through 2014-12-31", "2015", outside),
    ("from 2015-12-31", "2015", unsure),
    ("from 2016-01-01", "2015", outside),
    ("from 2015-01-01 through 2015-12-31", "2015", inside),
    ("from 2015-03-10 through 2015-03-10", "2015", unsure),
    ("from 2015-03-10 through 2015-03-10", "2015-03", unsure),
    ("through 2015-03-01", "2015-03", unsure),
    ("through 2015-02-28", "2015-03", outside),
    ("from 2015-04-01", "2015-03", outside),
    ("from 2015-03-01 through 2015-03-31", "2015-03", inside),
    // This year hasn't ended, so the event hasn't happened.
    ("through 2015-06-30", "2027", unsure),
  )
  source = boxes + "hold Acme\nscope Acme: created {range}\n"
  stdout = run_on(source, "record,rule,created,holds\nF-1,Files,{cell},\n", full_today).stdout
  expect stdout.contains(expected)
  expect stdout.starts_with("F-1: ON HOLD.") == (expected != outside)
  expect stdout.contains("Warning: ") == (expected == outside)
}

test "a hold that's in force and covers nothing gets a warning" with scenarios {
  source = boxes + "hold Tax: lifted 2026-03-31\nhold Acme\n"
  expect_run(source, "record,rule,holds\n", full_today, CommandResult {
    stdout: "Warning: the hold \"Acme\" is in force, but covers no record in this file.\n"
      + "As of 2027-01-06: 0 to destroy, 0 to keep, 0 waiting, 0 on hold.\n",
    stderr: "rules:4: warning: the hold \"Acme\" is in force, but no record names it\n",
  })
}

test "the report warns of each unused hold, in the schedule's order" with scenarios {
  holds = """
    hold Zeta audit
    hold Old case: lifted 2027-01-05
    hold Acme claim: lifted 2027-01-06
    hold Smith v. Acme
    """
  listed = """
    record,rule,created,holds
    L-1,Files,2010-03-01,
    L-2,Files,2010-03-01,Smith v. Acme
    """
  stdout = """
    L-1: DESTROY. Disposal date: 2017-03-02.
    L-2: ON HOLD. Waiting for "Smith v. Acme" to be lifted.
    Warning: the hold "Zeta audit" is in force, but covers no record in this file.
    Warning: the hold "Acme claim" is in force, but covers no record in this file.
    As of 2027-01-06: 1 to destroy, 0 to keep, 0 waiting, 1 on hold.

    """
  stderr = """
    rules:3: warning: the hold "Zeta audit" is in force, but no record names it
    rules:5: warning: the hold "Acme claim" is in force, but no record names it

    """
  expect_run(boxes + holds, listed, brief_today, CommandResult { stdout, stderr })
}

test "an unused hold comes below the reasoning" with scenarios {
  listed = "record,rule,created,holds\nL-1,Files,2010-03-01,\n"
  stdout = """
    L-1: DESTROY. Disposal date: 2017-03-02.
      Rule "Files" keeps it through:
      2017-03-01           7 years after
      2010-03-01             created

    Warning: the hold "Smith v. Acme" is in force, but covers no record in this file.
    As of 2027-01-06: 1 to destroy, 0 to keep, 0 waiting, 0 on hold.

    """
  expect_run(boxes + "hold Smith v. Acme\n", listed, full_today, CommandResult {
    stdout,
    stderr: "rules:3: warning: the hold \"Smith v. Acme\" is in force, but no record names it\n",
  })
}
