// The command on dates: years and months, and the limit of 1901.
import time
import server/scenarios { CommandResult }
import ../main { boxes, brief_today, expect_mistake, expect_run, run_on }
import ../model

test "a year or a month counts as its last day" with scenarios {
  source = "fiscal year ends June 30\n{boxes}"
    + "rule Invoices: keep until 6 years after the cutoff of created\n"
  listed = """
    record,rule,created
    A-1,Files,2019
    A-2,Files,2020
    A-3,Files,2020-01
    A-4,Files,2020-01-05
    A-5,Invoices,2020
    A-6,Invoices,2020-06
    A-7,Files,1901
    """
  stdout = """
    A-1: DESTROY. Disposal date: 2027-01-01.
    A-2: KEEP. Disposal date: 2028-01-01.
    A-3: KEEP. Disposal date: 2027-02-01.
    A-4: DESTROY. Disposal date: 2027-01-06.
    A-5: KEEP. Disposal date: 2027-07-01.
    A-6: DESTROY. Disposal date: 2026-07-01.
    A-7: DESTROY. Disposal date: 1909-01-01.
    As of 2027-01-06: 4 to destroy, 3 to keep, 0 waiting, 0 on hold.

    """
  expect_run(source, listed, brief_today, CommandResult { stdout })
}

test "a year or a month hasn't happened until its last day" with scenarios {
  source = """
    event audit
    rule Files: keep until 2 years after audit
    """
  listed = """
    record,rule,audit
    C-1,Files,2027-01
    C-2,Files,2027-02
    C-3,Files,2027
    """
  stdout = """
    C-1: KEEP. Disposal date: 2029-02-01.
      Rule "Files" keeps it through:
      2029-01-31           2 years after
      2027-01-31             audit (given as 2027-01)

    C-2: WAITING for "audit". Soonest disposal date: 2029-02-01.
      Rule "Files" keeps it through:
      2029-01-31 or later  2 years after
      2027-01-31 or later    audit (hasn't happened, expected 2027-02)

    C-3: WAITING for "audit". Soonest disposal date: 2029-02-01.
      Rule "Files" keeps it through:
      2029-01-31 or later  2 years after
      2027-01-31 or later    audit (hasn't happened, expected 2027)

    As of 2027-01-31: 0 to destroy, 1 to keep, 2 waiting, 0 on hold.

    """
  expect_run(source, listed, "--today 2027-01-31", CommandResult { stdout })
}

test "a cell that isn't a real day, month or year is a mistake" with scenarios {
  cell = each(
    "15",
    "215",
    "20155",
    "201503",
    "2015-",
    "2015-3",
    "2015-00",
    "2015-13",
    "2015-003",
    "2015-03-",
    "2015-03-00",
    "2015/03",
    "2015.03",
    "03-2015",
    "March 2015",
    "+2015",
    "+015",
    "-2015",
    "2015-+3",
    "+015-03",
    "2 15",
    "201x",
    "2e03",
    "2015?",
    "2015-2016",
    "\u{662}\u{660}",
  )
  listed = "record,rule,created\nE-1,Files,2015-12-31\nE-2,Files,{cell}\n"
  expect_mistake(
    boxes,
    listed,
    "records:3: expected a date such as 2026-09-30 or a blank for \"created\", but found \"{cell}\"",
  )
}

test "dates in the schedule and --today are written in full" with scenarios {
  date = each("2026", "2026-03")
  statement = each(
    "hold Tax inquiry: lifted {date}",
    "scope Tax inquiry: created from {date}\nhold Tax inquiry",
    "scope Tax inquiry: created through {date}\nhold Tax inquiry",
  )
  expect run_on(boxes, "record,rule\n", "--today {date}").exit_code == 2

  listed = "record,rule,created,holds\nE-1,Files,2015,Tax inquiry\n"
  ran = run_on("{boxes}{statement}\n", listed, brief_today)
  expect (ran.exit_code, ran.stdout) == (1, "")
  expect ran.stderr.starts_with("rules:3: expected a date")
}

test "an event before 1901 is a mistake" with scenarios {
  date = each("0217-03-01", "0001-01-01", "1899-12-30", "1900-01-01", "1900-12-31")
  listed = "record,rule,created\nL-1,Files,2017-03-01\nL-2,Files,{date}\n"
  expect_mistake(
    boxes,
    listed,
    "records:3: expected a date from 1901-01-01 on or a blank for \"created\", but found \"{date}\"",
  )
}

test "a year or a month before 1901 is a mistake" with scenarios {
  cell = each("1900-12", "1900", "0015", "0000", "0000-01")
  listed = "record,rule,created\nE-1,Files,1901-01\nE-2,Files,{cell}\n"
  expect_mistake(
    boxes,
    listed,
    "records:3: expected a date from 1901-01-01 on or a blank for \"created\", but found \"{cell}\"",
  )
}

test "a lifting before 1901 is a mistake" with scenarios {
  listed = "record,rule,created,holds\nL-1,Files,2010-03-01,Tax inquiry\n"
  expect_mistake(
    boxes + "hold Tax inquiry: lifted 0227-03-01\n",
    listed,
    "rules:3: expected a date from 1901-01-01 on, but found \"0227-03-01\"",
  )
}

test "1901-01-01 is believed, and an ignored column or --today can be older" with scenarios {
  listed = "record,rule,created,# scanned\nL-1,Files,1901-01-01,1899-12-30\n"
  expect_run(boxes, listed, brief_today, CommandResult {
    stdout: "L-1: DESTROY. Disposal date: 1908-01-02.\n"
      + "As of 2027-01-06: 1 to destroy, 0 to keep, 0 waiting, 0 on hold.\n",
  })

  expect_run(boxes, listed, "--today 1800-01-01 --brief", CommandResult {
    stdout: "L-1: WAITING for \"created\". Soonest disposal date: 1807-01-02.\n"
      + "As of 1800-01-01: 0 to destroy, 0 to keep, 1 waiting, 0 on hold.\n",
  })
}

type Year = Int where 0 <= it <= 9999
type DatePlace = event | event_of_no_rule | lifting | lifting_of_no_record

test "a date in either file is refused just if it's before 1901" (
  drawn_year: Year,
  month: time.Month,
  day: time.Day,
  place: DatePlace,
) with scenarios {
  year = each(drawn_year, 1900, 1901)
  date = model.text((year, month, min(day, time.days_in_month(year, month))))
  dates = DatePlace.all.map(other => if other == place { date } else { "2010-03-01" })
  source = boxes + "event read\nhold A: lifted {dates[2]}\nhold B:\n  lifted\n  {dates[3]}"
  listed = "record,rule,created,read,holds\nL-1,Files,{dates[0]},{dates[1]},A"
  ran = run_on(source, listed, brief_today)
  if year >= 1901 {
    expect ran.exit_code == 0 and ran.stdout.starts_with("L-1: ")
  } else {
    line = ["records:2: ", "records:2: ", "rules:4: ", "rules:7: "][Int(place)]
    expect (ran.exit_code, ran.stdout) == (1, "")
    expect ran.stderr.starts_with(line) and ran.stderr.contains("from 1901-01-01")
  }
}
