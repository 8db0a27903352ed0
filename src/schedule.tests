import ./dates { day }
import ./mistakes { errors, number_sign, stray_line }
import ./office { Office }

test "statements come in any order" {
  schedule = parse("""
    rule Tax returns: keep until the cutoff of filed
    hold Smith v. Acme, Inc.
    hold Audit (2024): lifted 2025-03-01
    event Filed
    fiscal year ends {each("April 5", "5 april")}
    """)
  expect schedule.rules.find("tax returns", 1).clause
    == :cutoff(YearEnd { month: 4, day: 5 }, :event("Filed"))
  expect schedule.holds.find("Smith v. Acme, Inc.", 1).lifted is none
  expect schedule.holds.find("Audit (2024)", 1).lifted == day("2025-03-01")
}

test "each bad rule is reported" {
  expect errors(
    "event audit\nrule a: keep until audti\nrule b: keep until audit\nrule B: keep until audit\nrule c keep until audit"
  )
    == [
      `2: unknown event "audti". Did you mean "audit"?`,
      `4: the rule "B" is already on line 3`,
      `5: expected "rule NAME: keep until ...", with a colon after the name`,
    ]
}

test "a branch that isn't indented is never dropped" {
  expect errors("event a\nrule r: keep until later of a and a\nand 9 years after a") == [
    `3: expected "event", "rule", "hold", "field", "scope" or "fiscal year ends". To continue a rule, indent the line`,
  ]
}

test "there's one fiscal year, which ends on a real day" {
  expect errors("fiscal year ends {each("June 31", "Juin 30", "June", "6 30", "")}")
    == [`1: expected a day of the year, such as "June 30"`]
  expect errors("fiscal year ends June 30 2025")
    == [`1: expected the end of the statement, but found "2025"`]
  expect errors("fiscal year starts July 1")
    == [`1: expected "fiscal year ends", but found "starts"`]
  expect errors("fiscal year ends May 1\nfiscal year ends May 2")
    == ["2: the fiscal year is already defined"]
}

test "the fiscal year can end on any day of a leap year" {
  months = "January February March April May June July August September October November December"
  month = each(1..=12)
  name = months.words().list()[month - 1]
  last_day = [31, 29, 31, 30, 31, 30, 31, 31, 30, 31, 30, 31][month - 1]
  for number in 1..=last_day {
    expect parse("fiscal year ends {name} {number}").year_end == YearEnd { month, day: number }
  }

  expect parse("fiscal year ends {name} {last_day + 1}") fails _
}

test "a hold is only lifted by a clear statement" {
  expect errors("hold a: lifted 2025-02-30")
    == [`1: expected a date such as 2026-09-30, but found "2025-02-30"`]
  expect errors("hold a:") == [`1: expected "lifted", but the statement ends here`]
  expect errors("hold a: lifted")
    == ["1: expected a date such as 2026-09-30, but the statement ends here"]
  expect errors("hold a: placed 2025-01-01") == [`1: expected "lifted", but found "placed"`]
  expect errors("hold a: lifted 2025-01-01 if settled")
    == [`1: expected the end of the statement, but found "if"`]
  expect errors("hold a\nhold A: lifted 2025-01-01") == [`2: the hold "A" is already on line 1`]
}

test "a hold isn't lifted by what's left of the next one" {
  expect errors("hold Acme\n# hold Tax:\n  lifted 2020-01-01") == ["3: {stray_line}"]
  expect errors("hold Acme\n{each("", "  # hold Tax:")}\n  lifted 2020-01-01")
    == [`3: this line continues the hold "Acme", which needs a colon after its name to be lifted`]
}

test "no statement goes on past a comment at the left margin" {
  (start, rest) = each(
    ("rule r: keep until", "  a"),
    ("rule r: keep until (a", ")"),
    ("rule r: keep until later of a", "\tand a\n  and a"),
    ("hold h:", "  lifted 2020-01-01"),
    ("event b", "  c"),
    ("fiscal year ends June 30", "  2025"),
  )
  between = each("#\n\n", "\n# note\n", "# note\n  # note\n", "\u{c}# note\n\n")
  expect errors("event a\n{start}\n{between}{rest}") == ["5: {stray_line}"]
}

test "a stray line is listed with the other mistakes of its stage" {
  expect errors(
    "event a\nrule r: keep until\n#\n a\nrule s: keep until\n xyz\nrule t: keep\n#\n until a"
  ) == ["4: {stray_line}", `6: unknown event "xyz"`, "9: {stray_line}"]
}

test "the first statement can be indented, below a comment" {
  expect errors("# Schedule\n  event a\nrule r:\n  keep until a").is_empty()
}

// Any way to write a hold, right or wrong, with each part on the same line or the next.
fn any_hold(name: Str, date: Str) -> Text {
  start = "hold {name}{each("", ":")}"
  if each(true, false) { return start }
  "{start}{each(" ", "\n  ")}lifted{each(" ", "\n  ")}{date}"
}

fn liftings(source: Str) -> Map<Text, calendar.Day?>? {
  schedule = parse(source) catch _ { return none }
  var found = Map<Text, calendar.Day?>()
  for hold in schedule.holds.entries() { found[hold.name] = hold.value.lifted }
  found
}

test "losing a line of a valid schedule never lifts a hold, or changes its date" {
  source = "{any_hold("A", "2020-01-01")}\n{any_hold("B", "2010-01-01")}"
  before = liftings(source) else return
  lines = source.lines()
  for lost, _ in lines {
    rest = lines[..lost].join("\n") + each("\n", "\n# gone\n") + lines[lost + 1..].join("\n")
    after = liftings(rest) else continue
    for name, lifted in after { expect lifted is none or lifted == before[name] }
  }
}

// Some of these could take the end of another as more branches, or as the rest of an event's name.
fn any_statement(name: Str) -> Text {
  each(
    "rule {name}: keep until the earlier of a and b",
    "rule {name}: keep until the later of a , b and ( 1 year after a b )",
    "rule {name}: keep until a",
    "rule {name}: keep until a b .",
    "hold {name}: lifted 2020-01-01",
    "hold {name}",
    "event {name}",
    "scope h: a from 2015-01-01 through 2019-12-31 and a b from 2015-01-01",
    "field {name}: \"a\" , \"a b\"",
  )
}

test "commenting out a statement's first line is refused, or changes no other statement" {
  others = "event a\nevent b\nevent a b\nhold h\n{any_statement("X")}\n"
  words = any_statement("Y").words().list()
  at = each(1..=words.size)
  gap = each("\n  ", "\r\n\n\t", "\n  # note\n\u{a0}", "\u{c} ", "\n")
  first_line = "#{words[..at].join(" ")}"
  rest = words[at..].join(" ")

  unchanged = parse(others)
  expect parse("{others}{first_line}{gap}# {rest}") == unchanged
  found = parse("{others}{first_line}{gap}{rest}") catch _ { return }
  expect found == unchanged
}

table Neighbor | text: Str  | is_space: Bool {
  space        | " "        | true
  tab          | "\t"       | true
  no_break     | "\u{a0}"   | true
  digit        | "2"        | false
  letter       | "é"        | false
  quote        | "\""       | false
  invisible    | "\u{200b}" | false
}

test "a number sign anywhere in a schedule is a comment if it's spaced, and else a mistake" (
  office: Office,
  seed: u32,
  which: u16,
  position: u8,
  left: Neighbor,
  right: Neighbor?,
) {
  valid = office.files(seed).rules.contents()
  var lines = valid.trim_prefix("\u{feff}").lines().map(line => Text(line))
  index = Int(which) % lines.size
  code = Text(lines[index].cut('#').0)

  // It goes after the line's first character, so that the line stays in its own statement.
  at = if code.is_empty() { 0 } else { 1 + Int(position) % code.size }
  lines[index] = code[..at] + left.text
  shortened = lines.join("\n")
  lines[index] += if right is some(next) { "#{next.text}{code[at..]}#3" } else { "#" }
  source = lines.join("\n")

  if left.is_space and right?.is_space != false {
    expect errors(source) == errors(shortened)
    if errors(source).is_empty() { expect parse(source) == parse(shortened) }
  } else {
    expect errors(source).has("{index + 1}: {number_sign}")
  }
}

test "a number sign is listed with the other mistakes of its stage, once for a statement" {
  expect errors(" #top\nevent a#1\nevent#2\nhold\nrule r #1: keep until a")
    == ["1: {number_sign}", "2: {number_sign}", "3: {number_sign}", "4: the hold needs a name"]
  expect errors("event a\nrule r #1: keep\n until a #2\nrule s: keep until xyz")
    == ["2: {number_sign}", `4: unknown event "xyz"`]
  expect errors("event a\n# rule r:\n  #keep until a") == ["3: {number_sign}"]
  expect errors("event a\n# rule r:\n  keep\n  until a #2") == ["3: {stray_line}"]
}

test "a missing keyword comes before a bad line, unless they have the same line number" {
  expect errors("evnet a\n  b#2")[0].starts_with(`1: expected "event", "rule"`)
  expect errors("evnet a\n#\n  b")[0].starts_with(`1: expected "event", "rule"`)
  expect errors("evnet a{each("", "\u{c}")} b#2") == ["1: {number_sign}"]
  expect errors("evnet a\u{c}#\u{c} b") == ["1: {stray_line}"]
}

test "a name that couldn't be used is refused" {
  expect errors("event Holds")
    == [`1: "Holds" is a column of the records file, so it can't be an event`]
  expect errors("event a, b")[0].starts_with("1: an event's name can't")
  expect errors("hold \u{200b}") == ["1: the hold needs a name"]
  expect errors("hold a; b")[0].starts_with("1: a hold's name can't")
  expect errors("event a\n  event b") == [`2: expected the end of the statement, but found "event"`]
}

fn values_of(body: Str) -> List<Text> {
  parse("field Team: {body}").fields.find("team", 1).values.spellings()
}

test "a value is kept as it was written, whatever words and marks it has" {
  value = each("Lee, A.", "Lee,A.", "R&D (US)", "( a )b", "Research and Development", "a: b", "or")
  expect values_of("\"{value}\"{each(",", " , ", ",\n  ")}\" x \"") == [value, "x"]
}

test "a value can run over indented lines" {
  expect values_of("\"Research and  # note\n  Development\"") == ["Research and Development"]
}

test "a field needs values, each of them once" {
  expect errors(each("field team", "field team:", `field team "a"`))
    == [`1: the field needs a colon and its values, such as "Sales", "Legal"`]
  expect errors("field team: \"a b\",\n  \"A  B\"")
    == [`2: the team value "A B" is already on line 1`]
  expect errors("field team: \"{each("", " ", "\u{200b}")}\"") == ["1: the team value needs a name"]
}

test "a value that's badly written is refused on its line" {
  (value, message) = each(
    (`"a;b"`, "a value can't contain a quote or a semicolon"),
    (`"a "b" c"`, "a value can't contain a quote or a semicolon"),
    (`"a""b"`, "a value can't contain a quote or a semicolon"),
    (`"a#b"`, number_sign),
    (`"a # b"`, `a quote isn't closed. Even in quotes, "#" starts a comment`),
    (`"a`, `a quote isn't closed. Even in quotes, "#" starts a comment`),
    (`"a"b`, `expected a value in quotes, but found "a"b`),
    (`a`, `expected a value in quotes, but found "a"`),
    ("", `expected a value in quotes, but found ","`),
    (`"a" "b"`, `expected the end of the statement, but found ""b""`),
  )
  expect errors("field team: \"x\",\n  {value},\n  \"y\"") == ["2: {message}"]
}

test "a field's name has an event's limits, and isn't an event's" {
  expect errors(`field Rule: "a"`)
    == [`1: "Rule" is a column of the records file, so it can't be a field`]
  expect errors(`field this and that: "a"`)[0].starts_with("1: a field's name can't start")
  expect errors("event a\nfield A: \"x\"") == [`2: "A" is an event, so it can't be a field`]
  expect errors("field A: \"x\"\nevent a") == [`2: "a" is a field, so it can't be an event`]
  expect errors("field a: \"x\"\nfield A: \"y\"") == [`2: the field "A" is already on line 1`]
}

const scope_names = """
  event created
  field department: "Sales", "Legal"
  rule Files: keep until created
  hold Smith v. Acme

  """

test "each bad scope is reported, and a misspelled name gets a hint" {
  expect errors(
    scope_names + """
      scope Smith v Acme: all records
      scope Smith v. Acme: rule is "Files"
        or "Filse"
      scope Smith v. Acme: rules is "Files"
      scope Smith v. Acme: deparment is "Sales"
      scope Smith v. Acme: department is "Slaes"
      scope Smith v. Acme: craeted from 2015-01-01
      scope Smith v. Acme:
      scope Smith v. Acme all records
      scope Smith v. Acme: rule is "Files"
      # scope Smith v. Acme: department is "Legal"
        and created from 2015-01-01
      """
  )
    == [
      `5: unknown hold "Smith v Acme". Did you mean "Smith v. Acme"?`,
      `7: unknown rule "Filse". Did you mean "Files"?`,
      `8: unknown field "rules". Did you mean "rule"?`,
      `9: unknown field "deparment". Did you mean "department"?`,
      `10: unknown department value "Slaes". Did you mean "Sales"?`,
      `11: unknown event "craeted". Did you mean "created"?`,
      `12: expected "scope HOLD: ...", with "all records" or a condition after the colon`,
      `13: expected "scope HOLD: ...", with "all records" or a condition after the colon`,
      "16: {stray_line}",
    ]
}

test "a scope isn't blamed for a mistake in the rule that it names" {
  expect errors(scope_names + "scope Smith v. Acme: rule is \"R\"\nrule R: keep until xyz")
    == [`6: unknown event "xyz"`]
}
