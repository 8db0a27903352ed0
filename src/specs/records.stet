// For claims: what it means for records to be those of a file.
part of records

// A file's rows that aren't blank, of which the first is the header, and what its columns are.
spec data Layout { rows: List<Row>, columns: List<Column> }

// Whether the records are those of the file's rows, in order and to its end.
spec fn is_whole_file(records: [Record], source: Str, layout: Layout, policy: Schedule) -> Bool {
  rows.are_all_of(source, layout.rows)
    and layout.rows.first() is some(header)
    and is_header_of(header.cells, layout.columns, policy)
    and are_read_from(records, layout.rows[1..], layout.columns, policy)
}

spec fn are_read_from(records: [Record], body: [Row], columns: [Column], policy: Schedule) -> Bool {
  records.size == body.size
    and every i, record in records { is_read_from(record, body[i].cells, columns, policy) }
}

// Whether no record has two rows.
spec fn are_distinct(records: [Record]) -> Bool {
  every j in 0..records.size {
    every i in 0..j { names.key(records[i].id) != names.key(records[j].id) }
  }
}

// Whether each column is what its title says, none is repeated and none that's needed is missing.
spec fn is_header_of(header: [Text], columns: [Column], policy: Schedule) -> Bool {
  header.size == columns.size
    and (every i, column in columns { is_title_of(names.tidy(header[i]), column, policy) })
    and has_no_repeats(columns)
    and columns.has(:fixed(:record))
    and columns.has(:fixed(:rule))
    and (columns.has(:fixed(:holds)) or policy.holds.is_empty())
}

spec fn is_title_of(title: Str, column: Column, policy: Schedule) -> Bool {
  match column {
    :fixed(fixed) => names.key(title) == fixed.name
    :event(event) => policy.events.meaning(title) == event
    :field(field) => policy.fields.meaning(title)?.name == field
    :comment => title.starts_with("#")
    :unnamed => title.is_empty()
  }
}

// Whether no column that's read is there twice, where one cell could override the other.
spec fn has_no_repeats(columns: [Column]) -> Bool {
  every j in 0..columns.size {
    every i in 0..j {
      columns[i] != columns[j] or columns[i] is :comment | :unnamed
    }
  }
}

// Whether the record has all that the row says, and nothing else.
spec fn is_read_from(record: Record, row: [Text], columns: [Column], policy: Schedule) -> Bool {
  opaque

  row.size == columns.size
    and (every i, column in columns { has_cell(record, column, row[i], policy) })
    and (every event, _ in record.dates { columns.has(:event(event)) })
    and (every field, _ in record.values { columns.has(:field(field)) })
    and (record.holds.is_empty() or columns.has(:fixed(:holds)))
}

spec fn has_cell(record: Record, column: Column, cell: Str, policy: Schedule) -> Bool {
  text = names.tidy(cell)
  match column {
    :fixed(:record) => record.id == text
    :fixed(:rule) => policy.rules.meaning(text) is some(rule) and identical(record.rule, rule)
    :fixed(:holds) => gives_holds(cell, record.holds, policy)
    :event(event) => gives_date(text, record.dates.get(event))
    :field(field) => gives_values(cell, record.values.get(field), field, policy)
    :comment => true
    :unnamed => text.is_empty()
  }
}

// An event's date is the day, month or year in its cell, and is never before 1901.
spec fn gives_date(cell: Str, span: Span?) -> Bool {
  if cell.is_empty() { return span is none }
  span is some(given)
    and given.is_written_as(cell)
    and time.date_of_epoch_day(given.first).year >= 1901
}

// A field's values are the ones in its cell, each of which was declared for it.
spec fn gives_values(cell: Str, values: List<Size>?, name: Text, policy: Schedule) -> Bool {
  if names.tidy(cell).is_empty() { return values is none }
  policy.fields.meaning(name) is some(field)
    and values is some(listed)
    and cells.lists(cell, listed, field.values)
}

spec fn gives_holds(cell: Str, holds: [Hold], policy: Schedule) -> Bool {
  if names.tidy(cell).is_empty() {
    holds.is_empty()
  } else {
    cells.lists(cell, holds, policy.holds)
  }
}
