// The command on a schedule's comments, and on a "#" that may not be meant as one.
import server/scenarios { CommandResult }
import ../main { boxes, brief_today, expect_mistake, expect_run }
import ../mistakes { number_sign, stray_line }

const claim_events = "event opened\nevent closed\nevent reviewed\n"

const one_claim =
  "record,rule,opened,closed,reviewed\nK-1,Claims,2010-01-01,2010-01-01,2010-01-01\n"

test "what's left of a commented-out rule doesn't join the rule above" with scenarios {
  source = """
    rule Claims: keep until the earlier of 30 years after opened
      and 30 years after closed
    # rule Memos: keep until the later of opened
      and 1 year after reviewed
    """
  expect_mistake(claim_events + source, one_claim, "rules:7: {stray_line}")
}

test "other comments can be inside a rule, and a whole rule can be commented out" with scenarios {
  source = """
    # Claims files
    rule Claims: keep until the earlier of 30 years after opened  # by statute
      # and by policy

      and 30 years after closed
    # rule Memos: keep until the later of opened
      # and 1 year after reviewed
    """
  expect_run(claim_events + source, one_claim, brief_today, CommandResult {
    stdout: "K-1: KEEP. Disposal date: 2040-01-02.\n"
      + "As of 2027-01-06: 0 to destroy, 1 to keep, 0 waiting, 0 on hold.\n",
  })
}

test "a number sign doesn't drop the rest of a rule" with scenarios {
  source = """
    event created
    event audit
    event closed
    rule Audits:
      keep until the later of created and audit #2 and closed
    """
  listed = "record,rule,created,audit,closed\nA,Audits,2010,2011,\n"
  expect_mistake(source, listed, "rules:5: {number_sign}")
}

test "a number sign doesn't send a scope to another hold" with scenarios {
  source = """
    hold Tax audit: lifted 2020-01-01
    scope Tax audit{each(" #2", "# 2", "#2")}:
      all records
    """
  listed = "record,rule,created,holds\nA,Files,2010,\n"
  expect_mistake(boxes + source, listed, "rules:4: {number_sign}")
}

test "a number sign that touches a keyword is blamed, and not the keyword" with scenarios {
  source = boxes + "field department: \"Sales\", \"Legal\"\nhold#2\n"
  expect_mistake(source, "record,rule,created,holds\nA,Files,2010,\n", "rules:4: {number_sign}")
}

test "a comment's text and the records can have number signs" with scenarios {
  source = """
    #### Schedule #4
    event created #
    event closed\t# see memo#7
    #event audit
    rule Files: keep until the later of 7 years after created  # policy #12
      # and by item #3:
      and 20 years after closed
    """
  listed = "record,rule,created,closed,#box\nFile #1,Files,2010,2011,#9\n"
  expect_run(source, listed, brief_today, CommandResult {
    stdout: "File #1: KEEP. Disposal date: 2032-01-01.\n"
      + "As of 2027-01-06: 0 to destroy, 1 to keep, 0 waiting, 0 on hold.\n",
  })
}
