// A generated schedule with its records, the files that hold them, and the report that they should
// get. A seed picks the layout: the order of statements and columns, and each choice of wording.
import random
import ./model {
  Case, Choice, Condition, Event, Facts, Field, FiscalYear, HoldState, Listing, Rule, When,
  hold_names, rule_names,
}

// `holds` is optional so that most records have none in force, which would hide their dates.
pub data Record { facts: Facts, holds: [Bool; 2]? }

type HoldIndex = Int where 0 <= it <= 1
pub data Scope { hold: HoldIndex, drawn: [Condition?; 3] }

// A scope can only have one condition on each column.
fn Scope.conditions(self) -> List<Condition> {
  var kept = List<Condition>()
  for condition in @drawn.filter_map(drawn => drawn) {
    if not kept.any(other => other.column() == condition.column()) { kept.push(condition) }
  }

  kept
}

type Scopes = List<Scope> where it.size <= 4
type Records = List<Record> where it.size <= 6

pub data Office {
  fiscal_year: FiscalYear,
  today: When,
  liftings: [When?; 2],
  rules: [Rule; 3],
  scopes: Scopes,
  records: Records,
}

fn Record.names(self, hold: Int) -> Bool { @holds is some(holds) and holds[hold] }

// The holds that cover the record, in the order that the report lists them.
fn Office.listings(self, record: Record, rules: Draft) -> List<Listing> {
  var listings = List<Listing>()
  for hold in 0..2 {
    if record.names(hold) { listings.push(Listing { hold }) }
  }

  for (hold, _) in rules.hold_lines {
    scopes = rules.scope_lines
      .filter(((scope, _)) => @scopes[scope].hold == hold)
      .map(((scope, line)) => (line, @scopes[scope].conditions()))
    if not record.names(hold) and record.facts.note(scopes, @today) is some(note) {
      listings.push(Listing { hold, note })
    }
  }

  listings
}

fn Office.hold_state(self, hold: Int) -> HoldState {
  if @liftings[hold] is some(when) { :lifted(when) } else { :open }
}

pub fn Office.report(self, rules: Draft, is_brief: Bool) -> Text {
  var text = "", verdicts = List<Text>()
  for index, record in @records {
    Facts { rule, events, .. } = record.facts
    holds = [@hold_state(0), @hold_state(1)]
    case = Case { fiscal_year: @fiscal_year, today: @today, events, holds }
    listings = @listings(record, rules)
    verdict = case.verdict(@rules[rule], listings)
    text += "R-{index}: {verdict}\n"
    if not is_brief {
      text += case.reasoning(rule_names[rule], @rules[rule], listings)
    }

    verdicts.push(verdict)
  }

  for (name, _) in @unused_holds(rules) {
    text += "Warning: the hold \"{name}\" is in force, but covers no record in this file.\n"
  }

  counts = ["DESTROY", "KEEP", "WAITING", "ON HOLD"].map(
    word => verdicts.count(verdict => verdict.starts_with(word))
  )
  text
    + "As of {model.text(@today.date)}: {counts[0]} to destroy, {counts[1]} to keep, "
    + "{counts[2]} waiting, {counts[3]} on hold.\n"
}

// The name and line of each hold that's in force and covers no record, in the schedule's order.
fn Office.unused_holds(self, rules: Draft) -> List<(Text, Int)> {
  var unused = List<(Text, Int)>()
  for (hold, line) in rules.hold_lines {
    is_lifted = @liftings[hold] is some(when) and when.date < @today.date
    is_used = @records.any(record => @listings(record, rules).any(listing => listing.hold == hold))
    if not is_lifted and not is_used { unused.push((hold_names[hold], line)) }
  }

  unused
}

pub fn Office.warnings(self, rules: Draft) -> Text {
  var text = ""
  for (name, line) in @unused_holds(rules) {
    text += "rules:{line}: warning: the hold \"{name}\" is in force, but no record names it\n"
  }

  text
}

// A place where a file refers to a declared name. `line` is where an error about it should point.
pub data Mention { kind: Text, name: Text, start: Size, end: Size, line: Int }

// A file that's being written.
pub type Draft {
  rng: random.Rng,
  line_ending: Text,
  text: Text = "",
  hold_lines: List<(Int, Int)> = [],
  scope_lines: List<(Int, Int)> = [],
  row_line: Int? = none,  // A row's mistakes are reported on the line where it starts.
  pub readonly mentions: List<Mention> = [],
}

fn Draft.new(seed: i128) -> Draft {
  var draft = Draft { rng: random.new(seed), line_ending: "" }
  draft.line_ending = draft.pick(["\n", "\r\n"])
  draft.add_one_of(["", "\u{feff}", "\n"])
  draft
}

pub fn Draft.contents(self) -> Text { @text.replace("\n", @line_ending) }

fn Draft.line(self) -> Int { @text.count("\n") + 1 }

fn Draft.pick(edit self, choices: [Str]) -> Text { choices[@rng.below(choices.size)] }

fn Draft.add_one_of(edit self, choices: [Str]) {
  choice = @pick(choices)
  @text += choice
}

fn Draft.add_name(edit self, kind: Str, name: Str) {
  start = @text.size
  @add_one_of([name, name.upper_ascii(), name.replace(" ", " \t")])
  @mentions.push(Mention { kind, name, start, end: @text.size, line: @row_line else @line() })
}

pub fn Draft.rewrite(edit self, mention: Mention, wording: Str) {
  @text = "{@text[..mention.start]}{wording}{@text[mention.end..]}"
}

// Ends a word of a rule, and sometimes its line.
fn Draft.add_gap(edit self) {
  @add_one_of([" ", " ", " ", " ", "\n  ", " # and audit\n\n\t", "\n  # and audit\n  "])
}

fn Draft.add_words(edit self, words: Str) {
  for word in words.words() {
    @add_one_of([word, word.upper_ascii()])
    @add_gap()
  }
}

fn Draft.add_clause(edit self, rule: Rule, is_branch: Bool) {
  if @rng.chance(0.5) { @add_words("the") }
  if is_branch and rule is :later(_, _, _) | :earlier(_, _, _) or @rng.chance(0.1) {
    @add_one_of(["(", "( "])
    @add_clause(rule, is_branch: false)
    @add_words(")")
    return
  }

  match rule {
    :event(event) => {
      @add_name("event", event.title)
      @add_gap()
    }
    :days(count, start) => @add_period(count, "day", start, is_branch)
    :months(count, start) => @add_period(count, "month", start, is_branch)
    :years(count, start) => @add_period(count, "year", start, is_branch)
    :cutoff(start) => {
      @add_words("cutoff of")
      @add_clause(start, is_branch)
    }
    :later(a, b, c) => @add_choice("later of", model.listed(a, b, c))
    :earlier(a, b, c) => @add_choice("earlier of", model.listed(a, b, c))
  }
}

fn Draft.add_period(edit self, count: Int, unit: Str, start: Rule, is_branch: Bool) {
  number = @pick(["{count}", ["zero", "one", "two", "three"][count]])
  @add_words("{number} {unit}{if count == 1 { "" } else { "s" }} after")
  @add_clause(start, is_branch)
}

fn Draft.add_choice(edit self, opening: Str, branches: [Rule]) {
  for index, branch in branches {
    separator = @pick(["and", ",", ", and"])
    @add_words(if index == 0 { opening } else { separator })
    @add_clause(branch, is_branch: true)
  }
}

fn Draft.add_quoted(edit self, after: Str, kind: Str, name: Str) {
  @add_words(after)
  @text += "\""
  @add_name(kind, name)
  @text += "\""
  @add_gap()
}

fn Draft.add_condition(edit self, condition: Condition) {
  if @rng.chance(0.2) { @add_words("the") }
  match condition {
    :rule(_, _) => @add_one_of(["rule", "RULE"])
    :field(field, _, _) => @add_name("field", field.title)
    :from(event, _) | :through(event, _) | :between(event, _, _) => @add_name("event", event.title)
  }

  @add_gap()
  match condition {
    :rule(rule, more) => {
      @add_quoted("is", "rule", rule_names[rule])
      if more is some(other) { @add_quoted("or", "rule", rule_names[other]) }
    }
    :field(field, value, more) => {
      @add_quoted("is", "{field.title} value", field.values[value])
      if more is some(other) {
        @add_quoted("or", "{field.title} value", field.values[other])
      }
    }
    :from(_, when) => @add_words("from {model.text(when.date)}")
    :through(_, when) => @add_words("through {model.text(when.date)}")
    :between(_, a, b) =>
      @add_words("from {model.text(min(a.date, b.date))} through {model.text(max(a.date, b.date))}")
  }
}

fn Draft.add_scope(edit self, scope: Scope) {
  @text += "scope "
  @add_name("hold", hold_names[scope.hold])
  @text += ":"
  @add_gap()
  if scope.conditions().is_empty() { @add_words("all records") }
  for index, condition in scope.conditions() {
    if index > 0 { @add_words("and") }
    @add_condition(condition)
  }

  @add_one_of(["", "."])
}

type Statement = fiscal_year | event(Event) | field(Field) | hold(Int) | rule(Int) | scope(Int)

fn Draft.add_schedule(edit self, office: Office) {
  var statements: List<Statement> = [:fiscal_year, :hold(0), :hold(1), :rule(0), :rule(1), :rule(2)]
  for event in Event.all { statements.push(:event(event)) }
  for field in Field.all { statements.push(:field(field)) }
  for index in 0..office.scopes.size { statements.push(:scope(index)) }
  @rng.shuffle(edit statements)
  for statement in statements {
    match statement {
      :fiscal_year => @text += "fiscal year ends {office.fiscal_year.text}"
      :event(event) => @text += "event {event.title}"
      :field(field) => {
        @text += "field {field.title}"
        for index, value in field.values {
          @text += if index == 0 { ":" } else { "," }
          if @rng.chance(0.8) { @add_gap() }
          @text += "\"{value}\""
        }
      }
      :scope(index) => {
        @scope_lines.push((index, @line()))
        @add_scope(office.scopes[index])
      }
      :hold(index) => {
        @hold_lines.push((index, @line()))
        @text += "hold {hold_names[index]}"
        if office.liftings[index] is some(when) {
          @text += ":"
          @add_words("lifted {model.text(when.date)}")
        }
      }
      :rule(index) => {
        @text += "rule {rule_names[index]}:"
        @add_words("keep until")
        @add_clause(office.rules[index], is_branch: false)
        @add_one_of(["", "."])
      }
    }

    @add_one_of(["\n", "\n\n", "  # hold: lifted 2000-01-01\n", "\n# rule R:\n  # and audit\n"])
  }
}

type Column = record | rule | holds | event(Event) | field(Field) | comment | unnamed

fn Draft.add_records(edit self, records: [Record]) {
  var columns: List<Column> = [:record, :rule, :holds]
  for event in Event.all {
    is_used = records.any(record => record.facts.events[Int(event)] is not none)
    if is_used or @rng.chance(0.5) { columns.push(:event(event)) }
  }

  for field in Field.all {
    is_used = records.any(record => not record.facts.values[Int(field)].is_empty())
    if is_used or @rng.chance(0.5) { columns.push(:field(field)) }
  }

  for extra in [Column.comment, :comment, :unnamed] {
    if @rng.chance(0.5) { columns.push(extra) }
  }

  @rng.shuffle(edit columns)
  for _ in 0..@rng.below(3) { @add_blank_row() }
  for position, column in columns {
    if position > 0 { @add_one_of([",", ", "]) }
    @add_title(column)
  }

  for index, record in records {
    @text += "\n"
    for _ in 0..@rng.below(3) { @add_blank_row() }
    @row_line = @line()
    for position, column in columns {
      if position > 0 { @text += "," }
      @add_cell(column, "R-{index}", record)
    }
  }

  @add_one_of(["", "\n"])
}

fn Draft.add_blank_row(edit self) { @add_one_of(["\n", " \n", ", ,\n", "\"\",,,,,,,,,\n"]) }

fn Draft.add_title(edit self, column: Column) {
  match column {
    :record => @add_one_of(["record", "Record"])
    :rule => @add_one_of(["rule", "RULE"])
    :holds => @add_one_of(["holds", "Holds "])
    :event(event) => @add_name("event or field", event.title)
    :field(field) => @add_name("event or field", field.title)
    :comment => @add_one_of(["# audit", "#holds"])
    :unnamed => {}
  }
}

fn Draft.add_cell(edit self, column: Column, id: Str, record: Record) {
  match column {
    :record => @text += id
    :rule => @add_name("rule", rule_names[record.facts.rule])
    :holds => @add_holds(record)
    :event(event) => {
      date = record.facts.events[Int(event)].map(cell => cell.text()) else ""
      @add_one_of([date, " {date} ", "\"{date}\""])
    }
    :field(field) => {
      @add_one_of(["\"", "\";"])
      for index, value in record.facts.values[Int(field)] {
        if index > 0 { @add_one_of([";", " ; ", ";;", ";\n", "\n;"]) }
        @add_name("{field.title} value", field.values[value])
      }

      @text += "\""
    }
    :comment => @add_one_of(["", "2000-01-01", "Tax inquiry", "\"Box 1,\nshelf 2\""])
    :unnamed => @add_one_of(["", " "])
  }
}

fn Draft.add_holds(edit self, record: Record) {
  @add_one_of(["\"", "\";"])
  for index, name in hold_names {
    if not record.names(index) { continue }
    for _ in 0..@rng.between(1, 2) {
      @add_name("hold", name)
      @add_one_of([";", " ; ", ";;", ";\n", "\n;"])
    }
  }

  if @text.ends_with(";") and @rng.chance(0.5) { _ = @text.pop() }
  @text += "\""
}

pub data Files { rules: Draft, records: Draft }

pub fn Office.files(self, seed: u32) -> Files {
  var rules = Draft.new(seed), records = Draft.new(-1 - Int(seed))
  rules.add_schedule(self)
  records.add_records(@records)
  Files { rules, records }
}
