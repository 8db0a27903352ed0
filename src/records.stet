// Reads the records file, which is CSV with a header.
part specs/records

import csv
import time
import ./calendar { Span }
import ./cells { points_into }
import ./clauses { Dates }
import ./disposal { Hold }
import ./fields { Values }
import ./hints { with_hints }
import ./names
import ./problems { Problem }
import ./rows { Row }
import ./schedule { FixedColumn, Rule, Schedule }

// `holds` has just those that its row names.
pub data Record { id: Text, rule: Frozen<Rule>, dates: Dates, values: Values, holds: List<Hold> }

type Column = fixed(FixedColumn) | event(Text) | field(Text) | comment | unnamed

// The records so far, and the line of each by the key of its name. If a record had two rows, one
// could clear it while the other had it on hold.
type Register { records: List<Record> = [], lines: Map<Text, Int> = Map() }
  claim are_distinct(@records)
  claim every record in @records { @lines.has(names.key(record.id)) }

fn Register.add(edit self, take record: Record, line: Int) {
  claim if succeeds { identical(@records, old @records + [record]) }

  key = names.key_to_declare(:record, record.id, line)
  if @lines.get(key) is some(first_line) {
    fail names.repeated(:record, record.id, line, first_line)
  }

  @lines[key] = line
  @records.push(record)
}

pub fn parse(source: Str, policy: Schedule) -> List<Record> {
  claim if succeeds {
    any layout: Layout { is_whole_file(result, source, layout, policy) }
  }

  claim if succeeds { are_distinct(result) }

  var found = List<Problem>()
  records = read_rows(source, policy, edit found) catch e {
    found.push(Problem { line: e.line, message: "{e.kind.message()}" })
    []
  }

  problems.fail_if_any(with_hints(found, policy))
  records
}

fn read_rows(source: Str, policy: Schedule, edit found: List<Problem>) -> List<Record> {
  claim if succeeds and found.is_empty() {
    any layout: Layout { is_whole_file(result, source, layout, policy) }
  }

  claim if succeeds { are_distinct(result) }

  var reader = csv.reader(source, ',')
  header: List<Text> = if rows.advance(edit reader) { reader.row } else { [] }
  columns = read_header(header, reader.line, policy, edit found)
  if not found.is_empty() { return [] }

  var register = Register {}
  spec var seen: [Row] = [Row { cells: header }]
  while rows.advance(edit reader) {
    // Each row so far has been seen, and each after the header has become a record.
    invariant rows.has_read(reader, source, seen)
    invariant if found.is_empty() { are_read_from(register.records, seen[1..], columns, policy) }

    spec seen = seen + [Row { cells: reader.row }]
    register.add(read_record(reader.row, reader.line, columns, policy), reader.line) catch problem {
      found.push(problem)
    }
  }

  // This names the layout that the claim asks for.
  prove if found.is_empty() {
    is_whole_file(register.records, source, Layout { rows: seen, columns }, policy)
  }

  register.records
}

fn read_header(
  header: [Text],
  line: Int,
  policy: Schedule,
  edit found: List<Problem>,
) -> List<Column> {
  claim if found.is_empty() { is_header_of(header, result, policy) }
  claim every problem in found {
    (old found).has(problem) or points_into(problem, header, line)
  }

  var columns = List<Column>()
  for index, title in header {
    invariant if found.is_empty() {
      columns.size == index
        and has_no_repeats(columns)
        and every i, column in columns { is_title_of(names.tidy(header[i]), column, policy) }
    }

    column = {
      cells.expect_no_hidden_row(header, index, line, header.size)
      column_of(names.tidy(title), line, policy)
    } catch problem {
      found.push(problem)
      continue
    }

    if column is :fixed(_) | :event(_) | :field(_) and columns.has(column) {
      found.push(Problem { line, message: "there are two columns for \"{names.tidy(title)}\"" })
    }

    columns.push(column)
  }

  for needed in FixedColumn.all {
    if needed == :holds and policy.holds.is_empty() { continue }
    if not columns.has(:fixed(needed)) {
      found.push(Problem { line, message: "the header needs a column called \"{needed.name}\"" })
    }
  }

  columns
}

fn column_of(title: Str, line: Int, policy: Schedule) -> Column {
  claim if succeeds { is_title_of(title, result, policy) }
  claim if fails problem { problem.line == line }

  if title.is_empty() { return :unnamed }
  if title.starts_with("#") { return :comment }
  if FixedColumn.from_name(names.key(title)) is some(fixed) { return :fixed(fixed) }
  if policy.fields.get(title) is some(field) { return :field(field.name) }
  if not policy.fields.is_empty() and not policy.events.has(title) {
    fail names.unknown(:event_or_field, title, line)
  }

  :event(policy.events.find(title, line))
}

fn read_record(row: [Text], line: Int, columns: [Column], policy: Schedule) -> Record {
  claim if succeeds and has_no_repeats(columns) { is_read_from(result, row, columns, policy) }
  claim if fails problem { points_into(problem, row, line) }

  // This comes first, since a stray quote can be the cause of any other mistake.
  for index in 0..row.size { cells.expect_no_hidden_row(row, index, line, columns.size) }

  if row.size != columns.size {
    fail Problem {
      line,
      message: "the header has {columns.size} cells, but this row has {row.size}",
    }
  }

  var id = "", rule: Frozen<Rule>? = none, dates = Map<Text, Span>(), holds = List<Hold>()
  var values = Map<Text, List<Size>>()
  for index, column in columns {
    invariant every event, _ in dates {
      any i in 0..index { columns[i] == :event(event) }
    }

    invariant every field, _ in values {
      any i in 0..index { columns[i] == :field(field) }
    }

    invariant holds.is_empty() or any i in 0..index { columns[i] == :fixed(:holds) }
    invariant id.is_empty() or any i in 0..index { columns[i] == :fixed(:record) }
    invariant rule is none or any i in 0..index { columns[i] == :fixed(:rule) }
    invariant if has_no_repeats(columns) {
      every i in 0..index {
        text = names.tidy(row[i])
        match columns[i] {
          :fixed(:record) => id == text
          :fixed(:rule) => rule is none or identical(rule, policy.rules.meaning(text))
          :fixed(:holds) => gives_holds(row[i], holds, policy)
          :event(event) => gives_date(text, dates.get(event))
          :field(field) => gives_values(row[i], values.get(field), field, policy)
          :comment => true
          :unnamed => text.is_empty()
        }
      }
    }

    cell = names.tidy(row[index])
    if cell.is_empty() { continue }
    match column {
      :fixed(:record) => id = cell
      :fixed(:rule) => rule = policy.rules.find(cell, line)
      :fixed(:holds) => holds = without_repeats(cells.read_list(row, index, line, policy.holds))
      :event(event) => dates[event] = read_date(cell, line, event)
      :field(field) => {
        values[field] = cells.read_list(row, index, line, policy.fields.find(field, line).values)
      }
      :comment => {}
      :unnamed => fail Problem { line, message: "\"{cell}\" is in a column that has no name" }
    }
  }

  Record {
    id,
    rule: rule else fail Problem { line, message: "the record needs a rule" },
    dates,
    values,
    holds,
  }
}

fn without_repeats(take listed: List<Hold>) -> List<Hold> {
  claim every hold: Hold { result.has(hold) == listed.has(hold) }

  if listed.size < 2 { return listed }
  var holds = List<Hold>()
  for hold in take listed { holds.push_unique(hold) }
  holds
}

fn read_date(cell: Str, line: Int, event: Str) -> Span {
  span = Span.parse(cell) else fail Problem {
    line,
    message: "expected a date such as 2026-09-30 or a blank for \"{event}\", but found \"{cell}\"",
  }

  if not calendar.is_believable(time.Date.from_day_number(span.first)) {
    fail Problem {
      line,
      message: "expected a date from {calendar.earliest_date} on or a blank for \"{event}\", but found \"{cell}\"",
    }
  }

  span
}
