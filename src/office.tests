// A generated schedule with its records, the files that hold them, and the report that they should
// get. A seed picks the layout: the order of statements and columns, and each choice of wording.
import random
import ./model { Case, Event, FiscalYear, HoldState, Rule, When, hold_names }

const rule_names: List<Text> = ["Contracts", "Tax returns", "Injury reports"]

type RuleIndex = Int where 0 <= it <= 2

// `holds` is optional so that most records have none in force, which would hide their dates.
pub data Record { rule: RuleIndex, events: [When?; 3], holds: [Bool; 2]? }

type Records = List<Record> where it.size <= 6

pub data Office {
  fiscal_year: FiscalYear,
  today: When,
  liftings: [When?; 2],
  rules: [Rule; 3],
  records: Records,
}

fn Record.is_under(self, hold: Int) -> Bool { @holds is some(holds) and holds[hold] }

fn Office.hold_state(self, record: Record, hold: Int) -> HoldState {
  if not record.is_under(hold) { return :absent }
  if @liftings[hold] is some(when) { :lifted(when) } else { :open }
}

pub fn Office.report(self, rules: Draft, is_brief: Bool) -> Text {
  var text = "", verdicts = List<Text>()
  for index, record in @records {
    holds = [@hold_state(record, 0), @hold_state(record, 1)]
    case = Case { fiscal_year: @fiscal_year, today: @today, events: record.events, holds }
    verdict = case.verdict(@rules[record.rule])
    text += "R-{index}: {verdict}\n"
    if not is_brief {
      text += case.reasoning(rule_names[record.rule], @rules[record.rule])
    }

    verdicts.push(verdict)
  }

  for (name, _) in @forgotten_holds(rules) {
    text += "Warning: the hold \"{name}\" is in force, but covers no record in this file.\n"
  }

  counts = ["DESTROY", "KEEP", "WAITING", "ON HOLD"].map(
    word => verdicts.count(verdict => verdict.starts_with(word))
  )
  text
    + "As of {model.text(@today.date)}: {counts[0]} to destroy, {counts[1]} to keep, "
    + "{counts[2]} waiting, {counts[3]} on hold.\n"
}

// The name and line of each hold that's in force and covers no record, in the schedule's order.
fn Office.forgotten_holds(self, rules: Draft) -> List<(Text, Int)> {
  var forgotten = List<(Text, Int)>()
  for (hold, line) in rules.hold_lines {
    is_lifted = @liftings[hold] is some(when) and when.date < @today.date
    if not is_lifted and not @records.any(record => record.is_under(hold)) {
      forgotten.push((hold_names[hold], line))
    }
  }

  forgotten
}

pub fn Office.warnings(self, rules: Draft) -> Text {
  var text = ""
  for (name, line) in @forgotten_holds(rules) {
    text += "rules:{line}: warning: the hold \"{name}\" is in force, but no record names it\n"
  }

  text
}

// A place where a file refers to a declared name. `line` is where an error about it should point.
pub data Mention { kind: Text, name: Text, start: Size, end: Size, line: Int }

// A file that's being written.
pub type Draft {
  rng: random.Rng,
  line_ending: Text,
  text: Text = "",
  hold_lines: List<(Int, Int)> = [],
  row_line: Int? = none,  // A row's mistakes are reported on the line where it starts.
  pub readonly mentions: List<Mention> = [],
}

fn Draft.new(seed: i128) -> Draft {
  var draft = Draft { rng: random.new(seed), line_ending: "" }
  draft.line_ending = draft.pick(["\n", "\r\n"])
  draft.add_one_of(["", "\u{feff}", "\n"])
  draft
}

pub fn Draft.contents(self) -> Text { @text.replace("\n", @line_ending) }

fn Draft.line(self) -> Int { @text.count("\n") + 1 }

fn Draft.pick(edit self, choices: [Str]) -> Text { choices[@rng.below(choices.size)] }

fn Draft.add_one_of(edit self, choices: [Str]) {
  choice = @pick(choices)
  @text += choice
}

fn Draft.add_name(edit self, kind: Str, name: Str) {
  start = @text.size
  @add_one_of([name, name.upper_ascii(), name.replace(" ", " \t")])
  @mentions.push(Mention { kind, name, start, end: @text.size, line: @row_line else @line() })
}

pub fn Draft.rewrite(edit self, mention: Mention, wording: Str) {
  @text = "{@text[..mention.start]}{wording}{@text[mention.end..]}"
}

// Ends a word of a rule, and sometimes its line.
fn Draft.add_gap(edit self) {
  @add_one_of([" ", " ", " ", " ", "\n  ", " # and audit\n\n\t", "\n  # and audit\n  "])
}

fn Draft.add_words(edit self, words: Str) {
  for word in words.words() {
    @add_one_of([word, word.upper_ascii()])
    @add_gap()
  }
}

fn Draft.add_clause(edit self, rule: Rule, is_branch: Bool) {
  if @rng.chance(0.5) { @add_words("the") }
  if is_branch and rule is :later(_, _, _) | :earlier(_, _, _) or @rng.chance(0.1) {
    @add_one_of(["(", "( "])
    @add_clause(rule, is_branch: false)
    @add_words(")")
    return
  }

  match rule {
    :event(event) => {
      @add_name("event", event.title)
      @add_gap()
    }
    :days(count, start) => @add_period(count, "day", start, is_branch)
    :months(count, start) => @add_period(count, "month", start, is_branch)
    :years(count, start) => @add_period(count, "year", start, is_branch)
    :cutoff(start) => {
      @add_words("cutoff of")
      @add_clause(start, is_branch)
    }
    :later(a, b, c) => @add_choice("later of", model.listed(a, b, c))
    :earlier(a, b, c) => @add_choice("earlier of", model.listed(a, b, c))
  }
}

fn Draft.add_period(edit self, count: Int, unit: Str, start: Rule, is_branch: Bool) {
  number = @pick(["{count}", ["zero", "one", "two", "three"][count]])
  @add_words("{number} {unit}{if count == 1 { "" } else { "s" }} after")
  @add_clause(start, is_branch)
}

fn Draft.add_choice(edit self, opening: Str, branches: [Rule]) {
  for index, branch in branches {
    separator = @pick(["and", ",", ", and"])
    @add_words(if index == 0 { opening } else { separator })
    @add_clause(branch, is_branch: true)
  }
}

type Statement = fiscal_year | event(Event) | hold(Int) | rule(Int)

fn Draft.add_schedule(edit self, office: Office) {
  var statements: List<Statement> = [:fiscal_year, :hold(0), :hold(1), :rule(0), :rule(1), :rule(2)]
  for event in Event.all { statements.push(:event(event)) }
  @rng.shuffle(edit statements)
  for statement in statements {
    match statement {
      :fiscal_year => @text += "fiscal year ends {office.fiscal_year.text}"
      :event(event) => @text += "event {event.title}"
      :hold(index) => {
        @hold_lines.push((index, @line()))
        @text += "hold {hold_names[index]}"
        if office.liftings[index] is some(when) {
          @text += ":"
          @add_words("lifted {model.text(when.date)}")
        }
      }
      :rule(index) => {
        @text += "rule {rule_names[index]}:"
        @add_words("keep until")
        @add_clause(office.rules[index], is_branch: false)
        @add_one_of(["", "."])
      }
    }

    @add_one_of(["\n", "\n\n", "  # hold: lifted 2000-01-01\n", "\n# rule R:\n  # and audit\n"])
  }
}

type Column = record | rule | holds | event(Event) | comment | unnamed

fn Draft.add_records(edit self, records: [Record]) {
  var columns: List<Column> = [:record, :rule, :holds]
  for event in Event.all {
    is_used = records.any(record => record.events[Int(event)] is not none)
    if is_used or @rng.chance(0.5) { columns.push(:event(event)) }
  }

  for extra in [Column.comment, :comment, :unnamed] {
    if @rng.chance(0.5) { columns.push(extra) }
  }

  @rng.shuffle(edit columns)
  for _ in 0..@rng.below(3) { @add_blank_row() }
  for position, column in columns {
    if position > 0 { @add_one_of([",", ", "]) }
    @add_title(column)
  }

  for index, record in records {
    @text += "\n"
    for _ in 0..@rng.below(3) { @add_blank_row() }
    @row_line = @line()
    for position, column in columns {
      if position > 0 { @text += "," }
      @add_cell(column, "R-{index}", record)
    }
  }

  @add_one_of(["", "\n"])
}

fn Draft.add_blank_row(edit self) { @add_one_of(["\n", " \n", ", ,\n", "\"\",,,,,,,,,\n"]) }

fn Draft.add_title(edit self, column: Column) {
  match column {
    :record => @add_one_of(["record", "Record"])
    :rule => @add_one_of(["rule", "RULE"])
    :holds => @add_one_of(["holds", "Holds "])
    :event(event) => @add_name("event", event.title)
    :comment => @add_one_of(["# audit", "#holds"])
    :unnamed => {}
  }
}

fn Draft.add_cell(edit self, column: Column, id: Str, record: Record) {
  match column {
    :record => @text += id
    :rule => @add_name("rule", rule_names[record.rule])
    :holds => @add_holds(record)
    :event(event) => {
      date = record.events[Int(event)].map(when => model.text(when.date)) else ""
      @add_one_of([date, " {date} ", "\"{date}\""])
    }
    :comment => @add_one_of(["", "2000-01-01", "Tax inquiry", "\"Box 1,\nshelf 2\""])
    :unnamed => @add_one_of(["", " "])
  }
}

fn Draft.add_holds(edit self, record: Record) {
  @add_one_of(["\"", "\";"])
  for index, name in hold_names {
    if not record.is_under(index) { continue }
    for _ in 0..@rng.between(1, 2) {
      @add_name("hold", name)
      @add_one_of([";", " ; ", ";;"])
    }
  }

  if @text.ends_with(";") and @rng.chance(0.5) { _ = @text.pop() }
  @text += "\""
}

pub data Files { rules: Draft, records: Draft }

pub fn Office.files(self, seed: u32) -> Files {
  var rules = Draft.new(seed), records = Draft.new(-1 - Int(seed))
  rules.add_schedule(self)
  records.add_records(@records)
  Files { rules, records }
}
