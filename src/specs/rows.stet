// For claims: the rows of a file, as the CSV library reads them.
part of rows

pub data Row { cells: List<Text> }

// Whether these are all the rows of the file that aren't blank, in order and to its end.
pub spec fn are_all_of(source: Str, seen: [Row]) -> Bool {
  any reader: csv.Reader { has_read(reader, source, seen) and is_at_end(reader) }
}

// Whether the reader has got this far from the file's start by reading these rows and blank ones.
pub spec fn has_read(reader: csv.Reader, source: Str, seen: [Row]) -> Bool {
  last = seen.last() else return identical(reader, csv.reader(source, ','))
  any before: csv.Reader {
    has_read(before, source, seen[..seen.size - 1]) and gives_row(before, last, reader)
  }
}

// Whether the row is the reader's next that isn't blank, and reading it leaves the reader as
// `after`.
pub spec fn gives_row(reader: csv.Reader, row: Row, after: csv.Reader) -> Bool {
  opaque

  not is_blank(row) and any blanks: Count {
    past_blanks(reader, blanks) is some(before)
      and next_row(before) is some((now, next))
      and next == row
      and identical(now, after)
  }
}

// Whether the reader has only blank rows left.
pub spec fn is_at_end(reader: csv.Reader) -> Bool {
  opaque

  any blanks: Count {
    past_blanks(reader, blanks) is some(before) and next_row(before) is some((_, none))
  }
}

// An `any` over Int would only cover 64 bits.
spec data Count { value: Int }

// The reader after that many more rows. It's none unless it has that many, and they're blank.
spec fn past_blanks(reader: csv.Reader, blanks: Count) -> csv.Reader? {
  decreases blanks.value

  if blanks.value <= 0 { return reader }
  (after, next) = try next_row(try past_blanks(reader, Count { value: blanks.value - 1 }))
  if is_blank(try next) { after } else { none }
}

spec fn is_blank(row: Row) -> Bool {
  every cell in row.cells { cell.is_blank() }
}

// It's none if the reader meets invalid CSV.
fn next_row(take reader: csv.Reader) -> (csv.Reader, Row?)? {
  has_row = reader.next() catch _ { return none }
  row: Row? = if has_row { Row { cells: reader.row } } else { none }
  (reader, row)
}
