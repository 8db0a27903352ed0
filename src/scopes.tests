import ./dates { day }
import ./mistakes { refusal }

const declarations = """
  event created
  event released
  event released from custody
  event received from
  event valid through
  event sale is final
  event team is "gone"
  event moved from 12
  event moved
  event sent
  event sent from 2015-01-01
  event all records
  field Team: "Sales", "Research and Development", "Lee, A.", "from 2015-01-01 and on"
  field what it is: "Memo"
  rule Tax (state), or federal: keep until created
  rule 5" disks: keep until created
  """

fn parsed(text: Str) -> List<Condition> {
  policy = schedule.parse(declarations) catch _ { panic("the declarations are valid") }
  vocabulary = Vocabulary { events: policy.events, fields: policy.fields, rules: policy.rules }
  read_conditions(statements.split("scope h: {text}")[0].statement().body, vocabulary)
}

test "all records has no conditions, and stands alone" {
  expect parsed(each("all records", "ALL\n  Records.")).is_empty()
  text = each("all", `all records and team is "Sales"`, `team is "Sales" and all records`)
  expect refusal(() => parsed(text)).starts_with("1: expected a condition such as")
}

test "conditions are joined by and, and names by or" {
  expect parsed("""
    Rule is "tax (state), or federal" OR "5"" disks"
      and the team is "research and development" or "Lee, A." or "from 2015-01-01 and on"
      AND what it is is "memo" and created from 2015-01-01 through 2015-01-01.
    """)
    == [
      :rule(BitSet.of([0, 1])),
      :field("Team", BitSet.of([1, 2, 3])),
      :field("what it is", BitSet.of([0])),
      :event("created", day("2015-01-01"), day("2015-01-01")),
    ]
}

test "either half of a range can be left out, whatever words the event's name has" {
  event = each(
    "created",
    "released",
    "released from custody",
    "received from",
    "valid through",
    "sale is final",
    `team is "gone"`,
    "moved from 12",
    "all records",
  )
  (from, through) = (day("1901-01-01"), day("9999-12-31"))
  expect parsed("{event} from 1901-01-01") == [:event(event, from, none)]
  expect parsed("{event} through 9999-12-31") == [:event(event, none, through)]
  expect parsed("{event} from 1901-01-01 through 9999-12-31") == [:event(event, from, through)]
  expect refusal(() => parsed(event + each(" from", " through", " from through 2019-12-31 x")))
    != "accepted"
}

test "a range that could be about either of two events is refused" {
  expect refusal(() => parsed("sent from 2015-01-01 through 2019-12-31"))
    == `1: this could be about "sent" or "sent from 2015-01-01". Rename one of those events`
}

test "a mistake in a condition is refused on its line" {
  (condition, message) = each(
    (`rule is "Tax"`, `unknown rule "Tax"`),
    (`taem is "Sales"`, `unknown field "taem"`),
    (`created is "Sales"`, `unknown field "created"`),
    (`team is "Memo"`, `unknown Team value "Memo"`),
    (`team is "Sales" or Memo`, `expected a name in quotes, but found "Memo"`),
    (`team is "Sales", "Lee, A."`, `expected the end of the statement, but found ","`),
    (`team is "Sales # or "Lee, A."`, `a quote isn't closed. Even in quotes, "#" starts a comment`),
    ("team from 2015-01-01", `unknown event "team"`),
    ("released from custdy through 2019-12-31", `unknown event "released from custdy"`),
    (
      "created from 2015-1-1 through 2019-12-31",
      `expected a date such as 2026-09-30, but found "2015-1-1"`,
    ),
    ("created through 2019-02-29", `expected a date such as 2026-09-30, but found "2019-02-29"`),
    ("created from 1900-12-31", `expected a date from 1901-01-01 on, but found "1900-12-31"`),
    ("created through 1900-12-31", `expected a date from 1901-01-01 on, but found "1900-12-31"`),
    ("created from 2015-01-02 through 2015-01-01", "the range ends before it starts"),
    ("SENT through 2019-12-31", `the scope already has a condition on "sent"`),
    (`what it is is "Memo"`, `the scope already has a condition on "what it is"`),
  )
  text = "sent from 2001-01-01 and what it is is \"Memo\"\n  and {condition}\n"
    + "  and valid through from 2001-01-01"
  expect refusal(() => parsed(text)) == "2: {message}"
}

test "a scope has one condition on the rule" {
  expect refusal(() => parsed("rule is \"5\"\" disks\" and\n  rule is \"5\"\" disks\""))
    == `2: the scope already has a condition on "rule"`
}

test "what isn't a condition is refused" {
  text =
    each("created", "team is Sales", `team is not "Sales"`, `is "Sales"`, "from 2015-01-01", ".")
  expect refusal(() => parsed(text)).starts_with("1: expected a condition such as")
  expect refusal(() => parsed(`team is "Sales" and`)).ends_with("but the statement ends here")
}
