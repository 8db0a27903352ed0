// The command on what a rule comes to.
import server/scenarios { CommandResult }
import ../main { brief_today, expect_run }

test "month ends, leap days and cutoffs never shorten a period" with scenarios {
  source = """
    fiscal year ends February 28
    event closed
    rule Year: keep until one year after closed
    rule Half: keep until 6 months after closed
    rule Days: keep until 90 days after closed
    rule Fiscal: keep until the cutoff of closed
    """
  listed = """
    record,rule,closed
    A,Year,2024-02-29
    B,Half,2026-06-30
    C,Half,2026-12-31
    D,Days,2026-10-08
    E,Fiscal,2024-02-29
    """
  stdout = """
    A: DESTROY. Disposal date: 2025-03-02.
    B: DESTROY. Disposal date: 2027-01-01.
    C: KEEP. Disposal date: 2027-07-02.
    D: KEEP. Disposal date: 2027-01-07.
    E: DESTROY. Disposal date: 2025-03-01.
    As of 2027-01-06: 3 to destroy, 2 to keep, 0 waiting, 0 on hold.

    """
  expect_run(source, listed, brief_today, CommandResult { stdout })
}

test "an earlier-of clause waits unless a pending branch could at best tie" with scenarios {
  source = """
    event closed
    event audit
    rule Files: keep until the earlier of 7 years after closed and 2 years after the audit.
    """
  listed = """
    record,rule,closed
    A,Files,2022-01-06
    B,Files,2022-01-07
    C,Files,
    """
  stdout = """
    A: KEEP. Disposal date: 2029-01-07.
    B: WAITING for "audit". Soonest disposal date: 2029-01-07.
    C: WAITING for "closed", "audit". Soonest disposal date: 2029-01-07.
    As of 2027-01-06: 0 to destroy, 1 to keep, 2 waiting, 0 on hold.

    """
  expect_run(source, listed, brief_today, CommandResult { stdout })
}
