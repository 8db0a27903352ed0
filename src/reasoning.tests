import ./dates { day }
import ./model

fn explained(rule: Str, cells: Str) -> Text {
  policy = schedule.parse(
    "fiscal year ends June 30\nevent a\nevent b\nevent c\nhold H\nhold J: lifted 2027-01-06\nrule R: keep until {rule}"
  )
  record = records.parse("record,rule,a,b,c,holds\n1,R,{cells}", policy)[0]
  lines(record, [], day("2027-01-06"))[1..].join("\n")
}

test "an earlier-of clause says which pending branches matter" {
  rule = "earlier of 5 years after a, 1 year after b, 9 years after c"
  expect explained(rule, "2025-01-01,2030-01-01,,") == """
    2028-01-06 or later  the earlier of
    2030-01-01             5 years after
    2025-01-01               a
    2028-01-06 or later    1 year after  <- could come first
    2027-01-06 or later      b (hasn't happened, expected 2030-01-01)
    2036-01-06 or later    9 years after  <- can't come sooner
    2027-01-06 or later      c (hasn't happened)
    """
  expect explained("earlier of a and b", "2025-01-01,,,") == """
    2025-01-01           the earlier of
    2025-01-01             a  <- decides
    2027-01-06 or later    b (hasn't happened)  <- can't come sooner
    """
}

test "no branch decides a later-of clause that's still waiting" {
  expect not explained("later of a and 9 years after b", ",2025-01-01,,").contains("decides")
}

test "cutoffs, month ends and holds are shown" {
  expect explained("6 months after cutoff of a", "2024-08-15,,,H;J") == """
    2025-12-31           6 months (rounded up at a month's end) after
    2025-06-30             the fiscal cutoff of
    2024-08-15               a
    Hold "H" hasn't been lifted.
    Hold "J" is in force through 2027-01-06.
    """
  expect explained("8000 years after a", "2024-02-29,,,")
    .starts_with("after 9999           8,000 years after\n")
}

test "nothing could come first for a record that has a disposal date" (
  branches: [model.Rule; 3],
  drawn: model.Case,
) {
  inner = model.Rule.earlier(branches[1], branches[2], none)
  rule = each(branches[0], model.Rule.earlier(branches[0], inner, none))
  case = model.Case { ..drawn, holds: [:absent, :absent] }
  policy = schedule.parse(case.rules_text(rule))
  record = records.parse(case.records_text(), policy)[0]
  today = day(model.text(case.today.date))
  if disposal.decide(record.rule.clause, record.dates, [], today) is :destroy(_) | :keep(_) {
    expect not lines(record, [], today).any(line => line.contains("could come first"))
  }
}
