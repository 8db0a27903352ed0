import ./mistakes { errors, refusal }

const june = YearEnd { month: 6, day: 30 }

fn declared_events() -> Names<Text> {
  var events = names.declaring<Text>(:event)
  for name in ["a", "b", "c", "contract ends", "audit", "30 day notice"] {
    events.declare(name, 1, name)
  }

  events
}

fn parsed(text: Str, year_end: YearEnd? = june) -> Clause {
  vocabulary = Vocabulary { events: declared_events(), year_end }
  read_rule(statements.split("rule r: {text}")[0].statement().body, vocabulary)
}

fn years(count: u32, take start: Clause) -> Clause { :after(Period { count, unit: :year }, start) }

test "the spec's sentence is a rule" {
  expect parsed(
    "keep until the later of seven years after the contract ends and two years after the audit."
  ) == :later_of([years(7, :event("contract ends")), years(2, :event("audit"))])
}

test "branches are separated by commas or by and" {
  expect parsed(
    "keep until earlier of " + each("a, b, c", "a, b and c", "a, b, and c", "A AND B AND C")
  ) == :earlier_of([:event("a"), :event("b"), :event("c")])
}

test "clauses nest" {
  either = Clause.earlier_of([:event("a"), :event("b")])
  expect parsed("keep until 3 years after the cutoff of the earlier of a and b")
    == years(3, :cutoff(june, either))
  expect parsed("keep until the later of 1 year after (the earlier of a and b) and (c).")
    == :later_of([years(1, either), :event("c")])
}

test "periods are in days, months or years" {
  expect parsed("keep until 90 days after Twenty Months after the 30 day notice") == :after(
    Period { count: 90, unit: :day },
    :after(Period { count: 20, unit: :month }, :event("30 day notice")),
  )

  period = each("7 yeras", "-7 years", "1.5 years", "years", "4294967296 days", "1 year 2 days")
  expect refusal(() => parsed("keep until {period} after a"))
    == `1: expected a period such as "7 years", "6 months" or "90 days", but found "` + period + `"`
}

test "a count is the number that was written" (count: u32, unit: Unit) {
  expect parsed("keep until {count} {unit.name}s after a")
    == :after(Period { count, unit }, :event("a"))
}

test "each number up to twenty can be a word" {
  words = "zero one two three four five six seven eight nine ten eleven twelve thirteen fourteen "
    + "fifteen sixteen seventeen eighteen nineteen twenty"
  for count, word in words.words().list() {
    expect parsed("keep until {word} years after a") == years(u32(count), :event("a"))
  }
}

test "a misspelled event is reported on its own line" {
  rule = "rule r: keep until the later of\n  a and\n  2 years after the\n  adit\n  and b"
  expect errors("{rule}\nevent a\nevent b\nevent audit")
    == [`4: unknown event "adit". Did you mean "audit"?`]
}

test "a clause that could be read in two ways is refused" {
  inner = each("", "2 years after ", "the cutoff of ") + each("earlier", "later")
  expect refusal(() => parsed("keep until later of {inner} of a and b and c"))
    == "1: put this clause in parentheses, to show where it ends"
}

test "nothing is left out or left over" {
  expect refusal(() => parsed("keep until later of a"))
    == `1: expected "and" and a second branch, but the statement ends here`
  expect refusal(() => parsed("keep until later of a and"))
    == "1: expected an event, a period or a clause, but the statement ends here"
  expect refusal(() => parsed("keep until a\n and b"))
    == `2: expected the end of the statement, but found "and"`
  expect refusal(() => parsed("keep until (a")) == `1: expected ")", but the statement ends here`
  expect refusal(() => parsed("keep until cutoff of a", none))
    == `1: a cutoff needs a line such as "fiscal year ends June 30"`
}

test "nesting that would overflow the stack is refused" {
  expect refusal(() => parsed("keep until " + "(".repeat(999) + "a" + ")".repeat(999)))
    == "accepted"
  expect refusal(() => parsed("keep until " + "(".repeat(100_000)))
    == "1: clauses are nested more than 1,000 deep"
}

expect can_name_event(each("end of contract", "18th birthday", "clôture"))

expect not can_name_event(
  each("the audit", "search and seizure", "audit (final)", "misc.", "Cutoff")
)
