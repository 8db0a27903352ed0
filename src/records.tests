import ./dates { day }
import ./mistakes { errors, hidden_row, use_semicolons }

const rules = "event audit\nevent closed\nrule Files: keep until closed\n"
const rules_with_holds = rules + "hold Acme, Inc.\nhold Tax: lifted 2020-01-01\n"

test "a spreadsheet's export is read" {
  source = "\u{feff}Closed,Record, rule ,# box,Holds,audit,\r\n"
    + "2020-02-29 ,A-1,files,\"12, top\",\"tax; acme, inc.;\",,\r\n,,,,,,\r\n\r\n,A-2,Files,,,,\r\n"
  [first, second] = parse(source, schedule.parse(rules_with_holds)) else panic("there are two")
  expect (first.id, first.rule.name, second.id) == ("A-1", "Files", "A-2")
  expect first.dates == Map.of_pairs([("closed", Span.of_day(day("2020-02-29")))])
  expect first.holds.map(hold => hold.name) == ["Tax", "Acme, Inc."]
  expect second.dates.is_empty() and second.holds.is_empty()
}

test "a spreadsheet's first row can be empty" {
  expect errors(rules_with_holds, ",,\r\nrecord,rule,holds\r\nA,Files,\r\n").is_empty()
}

test "a misspelled or repeated column is an error on the header's line" {
  expect errors(rules_with_holds, "\nrecord,rule,holds,clsoed\nA,Files,,")
    == [`2: unknown event "clsoed". Did you mean "closed"?`]
  expect errors(rules_with_holds, "record,rule,holds,audit,Audit")
    == [`1: there are two columns for "Audit"`]
  expect errors(rules_with_holds, "record,rule,holds,holds")
    == [`1: there are two columns for "holds"`]
}

test "the holds column can only be left out if the schedule has no holds" {
  expect errors(rules_with_holds, "record,rule") == [`1: the header needs a column called "holds"`]
  expect parse("record,rule\nA,Files", schedule.parse(rules)).size == 1
  expect errors(rules_with_holds, "").size == 3
}

test "an invisible character doesn't give a held record a second row" {
  expect errors(rules_with_holds, "record,rule,holds\nA,Files,\"Acme, Inc.\"\nA\u{200b},Files,")
    == ["3: the record \"A\u{200b}\" is already on line 2"]
}

test "a control character doesn't give a held record a second row" {
  expect errors(rules_with_holds, "record,rule,holds\nA,Files,\"Acme, Inc.\"\nA\u{1f},Files,")
    == ["3: the record \"A\u{1f}\" is already on line 2"]
}

test "a record's name can't be just a direction mark" {
  expect errors(rules_with_holds, "record,rule,holds\n\u{200e},Files,")
    == ["2: the record needs a name"]
}

test "each misspelling is listed, and the first hundred get a hint" {
  found = errors(rules_with_holds, "record,rule,holds" + "\nA,Filse,".repeat(101))
  expect found[99..]
    == [`101: unknown rule "Filse". Did you mean "Files"?`, `102: unknown rule "Filse"`]
}

test "a hint is a name of the right kind" {
  expect errors(rules_with_holds, "record,rule,holds\nA,closed,\nB,Files,Files")
    == [`2: unknown rule "closed"`, `3: unknown hold "Files"`]
}

test "each bad row is reported" {
  expect errors(rules_with_holds, """
    record,rule,closed,holds,
    A,Files,2021-02-29,,
    B,Filse,,,
    C,Files,,Acme Inc.,
    D,Files,2020-01-01
    E,Files,,,Tax
    ,Files,,,
    F,,,,
    G,Files,,Tax,
    g,Files,,,
    H,"Files,,,
    """)
    == [
      `2: expected a date such as 2026-09-30 or a blank for "closed", but found "2021-02-29"`,
      `3: unknown rule "Filse". Did you mean "Files"?`,
      `4: unknown hold "Acme Inc.". Did you mean "Acme, Inc."?`,
      "5: the header has 5 cells, but this row has 3",
      `6: "Tax" is in a column that has no name`,
      "7: the record needs a name",
      "8: the record needs a rule",
      `10: the record "g" is already on line 9`,
      "11: a quote isn't closed",
    ]
}

const rules_with_fields =
  rules + "field Team: \"Sales\", \"Legal\"\nfield custodian: \"Lee, A.\", \"Legale\"\n"

test "a cell lists any number of its field's values" {
  source = "record,rule,TEAM\nA,Files, legal ;;SALES;\nB,Files,\nC,Files, ; "
  [a, b, c] = parse(source, schedule.parse(rules_with_fields)) else panic("there are three")
  expect a.values.size == 1 and a.values["Team"] == [1, 0]
  expect b.values.is_empty() and c.values["Team"].is_empty()
}

test "a value that isn't its own field's is a mistake, with a hint from that field" {
  source = "record,rule,team,custodian\nA,Files,Legal; Slaes,\nB,Files,Legale,\nC,Files,,Sales"
  expect errors(rules_with_fields, source) == [
    `2: unknown Team value "Slaes". Did you mean "Sales"?`,
    `3: unknown Team value "Legale". Did you mean "Legal"?`,
    `4: unknown custodian value "Sales"`,
  ]
}

test "a field's column can't be misspelled or repeated" {
  expect errors(rules_with_fields, "record,rule,taem,adit,team,Team") == [
    `1: unknown event or field "taem". Did you mean "Team"?`,
    `1: unknown event or field "adit". Did you mean "audit"?`,
    `1: there are two columns for "Team"`,
  ]
}

test "two stray quotes in any column are refused, on the line of the first" {
  titles: List<Text> = ["# box", "record", "rule", "closed", "team", "holds", "", "# note"]
  var rows: List<List<Text>> = [titles]
  for id in ["A", "B", "C"] {
    rows.push(["1", id, "Files", "2010", "Sales", "", "", "old"])
  }

  column = each(0..titles.size)
  first = each(0..rows.size - 1)
  second = each(first + 1..rows.size)
  rows[first][column] = "\"" + each("", rows[first][column])
  rows[second][column] = each("", rows[second][column]) + "\""
  ending = each("\n", "\r\n", "\n\n")
  source = rows.map(cells => cells.join(",")).join(ending)
  line = 1 + first * ending.count("\n")
  expect errors(rules_with_fields, source).first() == "{line}: {hidden_row}"
}

fn any_line_break() -> Text {
  each("\n", "\r\n", "\r", "\u{b}", "\u{c}", "\u{85}", "\u{2028}", "\u{2029}")
}

test "a cell needs both a line break and a row's commas to be refused" {
  commas = each(0..=5)
  gap = if each(true, false) { any_line_break() } else { each(" ", "\t", "\u{a0}") }
  cell = "\"#{gap}{",".repeat(commas)}\""
  (source, line) = each(
    ("record,rule,\"#\n\",{cell}\nA,Files,,", 2),
    ("record,rule,#,#\n{cell},Files,,", 2),
    ("record,rule,#,#\n\nA,Files,\"a\r\nb\nc\rd\",{cell}", 5),
  )
  is_refused = commas >= 3 and gap is not " " | "\t" | "\u{a0}"
  expect errors(rules, source) == if is_refused { ["{line}: {hidden_row}"] } else { [] }
}

test "a hidden row is blamed before the count of cells, and listed with other mistakes" {
  expect errors(rules, "record,rule,#,#\nA,Files,\",\nB,Files,,\"\nC,,,")
    == ["2: {hidden_row}", "4: the record needs a rule"]
}

// Any words in a row make a name, so joining two is never caught as a misspelling.
const joinable: List<Text> = ["a", "b", "c", "a b", "b c", "a b c"]

table Filler | text: Str {
  semicolon  | ";"
  line_break | "\n"
  space      | " "
  no_break   | "\u{a0}"
  invisible  | "\u{200b} "
}

type Gap = List<Filler> where 1 <= it.size <= 3

test "a list is refused just if it has a line break between two words of a name" (
  gaps: [Gap; 4],
  is_holds: Bool,
) {
  policy = rules
    + "field team: {joinable.map(name => "\"{name}\"").join(", ")}\n"
    + joinable.map(name => "hold {name}\n").join("")
  texts = gaps.map(gap => gap.map(filler => Text(filler.text)).join(""))
  cell = "{texts[0]}a{texts[1]}b{texts[2]}c{texts[3]}"
  start = "record,rule,#,{if is_holds { "team,holds" } else { "holds,team" }}\nA,Files,\"\n\",,"
  source = "{start}\"{cell.replace("\n", any_line_break())}\""
  on_one_line = "{start}\"{cell.replace("\n", " ")}\""

  found = errors(policy, source)
  if gaps[1..3].any(gap => gap.has(:line_break) and not gap.has(:semicolon)) {
    expect found.size == 1 and found[0].starts_with("3: ")
    expect found[0].ends_with(use_semicolons)
  } else {
    expect found == errors(policy, on_one_line)
    if found.is_empty() {
      expect parse(source, schedule.parse(policy)) == parse(on_one_line, schedule.parse(policy))
    }
  }
}

test "a line break inside a name is blamed before an unknown name in the same list" {
  expect errors(rules_with_holds, "record,rule,holds\nA,Files,\"Txa; Acme,\nInc.\"")
    == ["2: \"Acme, Inc.\" {use_semicolons}"]
}

test "an unknown name in a list is shown without its extra space" {
  expect errors(rules_with_holds, "record,rule,holds\nA,Files,\"Tax;\n\u{a0}Old \t case \"")
    == [`2: unknown hold "Old case"`]
}

test "a title, a record's name or its rule can still be on two lines" {
  source = "record,rule,\"last\naudit\"\n\"Box\n1\",\"Tax\nreturns\",2010"
  expect errors("event last audit\nrule Tax returns: keep until last audit", source).is_empty()
}
