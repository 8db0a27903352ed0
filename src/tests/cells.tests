// The command on cells that have a line break.
import server/scenarios { CommandResult }
import ../main { boxes, brief_today, expect_mistake, expect_run }
import ../mistakes { hidden_row, use_semicolons }

test "ditto marks don't join two rows" with scenarios {
  listed = """
    record,rule,created,# location,holds
    Z,Files,2010,Box 1,Smith
    A,Files,2010,",Smith
    B,Files,2010,",
    """
  expect_mistake(boxes + "hold Smith\n", listed, "records:3: {hidden_row}")
}

const departments = """
  field department: "Legal", "Operations", "Legal Operations"
  hold Smith
  scope Smith: department is "Legal"
  """

test "two values on two lines aren't read as a third" with scenarios {
  listed = """
    record,rule,created,department,holds
    Z,Files,2010,Legal,
    A,Files,2010,"Legal
    Operations",
    """
  expect_mistake(boxes + departments, listed, "records:3: \"Legal Operations\" {use_semicolons}")
}

test "two holds on two lines aren't read as a third" with scenarios {
  holds = "hold Smith\nhold Tax audit\nhold Smith tax audit: lifted 2020-01-01\n"
  listed = """
    record,rule,created,holds
    Z,Files,2010,Smith; Tax audit
    A,Files,2010,"Smith
    Tax audit"
    """
  expect_mistake(boxes + holds, listed, "records:3: \"Smith Tax audit\" {use_semicolons}")
}

test "a list with semicolons, or a note with few commas, can be on two lines" with scenarios {
  listed = """
    record,rule,created,department,# note,holds
    A,Files,2010,"Operations;
    Legal
    ","a, b, c, d, e, f, g",
    B,Files,2010,Legal Operations,"Boxes 1, 2, 3
    Shelves 4, 5, 6",
    """
  stdout = """
    A: ON HOLD. Waiting for "Smith" to be lifted.
    B: DESTROY. Disposal date: 2018-01-01.
    As of 2027-01-06: 1 to destroy, 0 to keep, 0 waiting, 1 on hold.

    """
  expect_run(boxes + departments, listed, brief_today, CommandResult { stdout })
}
