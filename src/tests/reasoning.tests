// The reasoning that the command prints below a verdict.
import server/scenarios { CommandResult }
import ../main { expect_run, full_today }

test "the reasoning says which dates were filled out" with scenarios {
  source = """
    event created
    event closed
    rule Files: keep until the later of created and closed
    """
  listed = """
    record,rule,created,closed
    B-1,Files,2023-02,2024-02
    B-2,Files,2015,2015-11-30
    """
  stdout = """
    B-1: DESTROY. Disposal date: 2024-03-01.
      Rule "Files" keeps it through:
      2024-02-29           the later of
      2023-02-28             created (given as 2023-02)
      2024-02-29             closed (given as 2024-02)  <- decides

    B-2: DESTROY. Disposal date: 2016-01-01.
      Rule "Files" keeps it through:
      2015-12-31           the later of
      2015-12-31             created (given as 2015)  <- decides
      2015-11-30             closed

    As of 2027-01-06: 2 to destroy, 0 to keep, 0 waiting, 0 on hold.

    """
  expect_run(source, listed, full_today, CommandResult { stdout })
}

test "nothing could come first inside a branch that can't come sooner" with scenarios {
  source = """
    event a
    event b
    event c
    rule R: keep until the earlier of 1 year after a and 5 years after (the earlier of b and c)
    """
  stdout = """
    A: DESTROY. Disposal date: 2022-01-01.
      Rule "R" keeps it through:
      2021-12-31           the earlier of
      2021-12-31             1 year after  <- decides
      2020-12-31               a (given as 2020)
      2032-01-06 or later    5 years after  <- can't come sooner
      2027-01-06 or later      the earlier of
      2027-01-06 or later        b (hasn't happened)
      2027-01-06 or later        c (hasn't happened)

    B: WAITING for "a", "b", "c". Soonest disposal date: 2028-01-07.
      Rule "R" keeps it through:
      2028-01-06 or later  the earlier of
      2028-01-06 or later    1 year after  <- could come first
      2027-01-06 or later      a (hasn't happened)
      2032-01-06 or later    5 years after  <- could come first
      2027-01-06 or later      the earlier of
      2027-01-06 or later        b (hasn't happened)  <- could come first
      2027-01-06 or later        c (hasn't happened)  <- could come first

    As of 2027-01-06: 1 to destroy, 0 to keep, 1 waiting, 0 on hold.

    """
  listed = "record,rule,a\nA,R,2020\nB,R,\n"
  expect_run(source, listed, full_today, CommandResult { stdout })
}

test "the reasoning gives the scope that a record is in, or may be in" with scenarios {
  source = """
    event created
    event closed
    field department: "Sales", "Legal"
    rule Files: keep until 5 years after closed
    hold Smith v. Acme
    scope smith v. acme:
      DEPARTMENT is "Sales" and Created from 2005-01-01
    scope Smith v. Acme: department is "Legal"
    """
  listed = """
    record,rule,created,closed,department,holds
    C-1,Files,2005-01-01,2010-03-01,Sales,
    C-2,Files,,2010-03-01,,
    C-3,Files,,2010-03-01,Sales; Legal,
    C-4,Files,2004-12-31,2010-03-01,,
    C-5,Files,2005-01-01,2010-03-01,Sales,Smith v. Acme
    """
  stdout = """
    C-1: ON HOLD. Waiting for "Smith v. Acme" to be lifted.
      Rule "Files" keeps it through:
      2015-03-01           5 years after
      2010-03-01             closed
      Hold "Smith v. Acme" hasn't been lifted.
        In the scope on line 6.

    C-2: ON HOLD. Waiting for "Smith v. Acme" to be lifted.
      Rule "Files" keeps it through:
      2015-03-01           5 years after
      2010-03-01             closed
      Hold "Smith v. Acme" hasn't been lifted.
        May be in the scope on line 6. Not known: "department", "created".

    C-3: ON HOLD. Waiting for "Smith v. Acme" to be lifted.
      Rule "Files" keeps it through:
      2015-03-01           5 years after
      2010-03-01             closed
      Hold "Smith v. Acme" hasn't been lifted.
        In the scope on line 8.

    C-4: ON HOLD. Waiting for "Smith v. Acme" to be lifted.
      Rule "Files" keeps it through:
      2015-03-01           5 years after
      2010-03-01             closed
      Hold "Smith v. Acme" hasn't been lifted.
        May be in the scope on line 8. Not known: "department".

    C-5: ON HOLD. Waiting for "Smith v. Acme" to be lifted.
      Rule "Files" keeps it through:
      2015-03-01           5 years after
      2010-03-01             closed
      Hold "Smith v. Acme" hasn't been lifted.

    As of 2027-01-06: 0 to destroy, 0 to keep, 0 waiting, 5 on hold.

    """
  expect_run(source, listed, full_today, CommandResult { stdout })
}

test "the reasoning lists each hold once, with the row's first" with scenarios {
  source = """
    event created
    field department: "Sales", "Legal"
    rule Files: keep until 7 years after created
    hold Merger: lifted 2026-03-31
    hold Tax: lifted 2027-01-06
    scope Merger: department is "Legal"
    """
  listed = """
    ,,,,
    record,rule,created,department,holds
    A,Files,2010-03-01,Legal; legal,Tax;;TAX

    B,Files,2010-03-01,;,;
    """
  stdout = """
    A: ON HOLD. Waiting for "Tax" to be lifted.
      Rule "Files" keeps it through:
      2017-03-01           7 years after
      2010-03-01             created
      Hold "Tax" is in force through 2027-01-06.
      Hold "Merger" was lifted on 2026-03-31.
        In the scope on line 6.

    B: DESTROY. Disposal date: 2026-04-01.
      Rule "Files" keeps it through:
      2017-03-01           7 years after
      2010-03-01             created
      Hold "Merger" was lifted on 2026-03-31.
        May be in the scope on line 6. Not known: "department".

    As of 2027-01-06: 1 to destroy, 0 to keep, 0 waiting, 1 on hold.

    """
  expect_run(source, listed, full_today, CommandResult { stdout })
}
