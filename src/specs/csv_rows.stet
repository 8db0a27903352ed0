// For claims: the rows of a file, as the CSV library reads them.
import csv

pub data Row { cells: List<Text> }

// The header is the first row that isn't blank, and `rows` has the others. It has no cells until
// it's been found.
pub spec data Reading { reader: csv.Reader, header: Row, rows: List<Row>, is_done: Bool }

// Asks for a row `steps` times. It's none if that meets invalid CSV.
pub spec fn reading_after(source: Str, steps: Int) -> Reading? {
  if steps <= 0 {
    reader = csv.reader(source, ',')
    return Reading { reader, header: Row { cells: [] }, rows: [], is_done: false }
  }

  before = try reading_after(source, steps - 1)
  (reader, next) = try next_row(before.reader)
  now = Reading { ..before, reader, is_done: next is none }
  row = next else return now
  if every cell in row.cells { cell.is_blank() } { return now }
  if before.header.cells.is_empty() { return Reading { ..now, header: row } }
  Reading { ..now, rows: before.rows + [row] }
}

fn next_row(take reader: csv.Reader) -> (csv.Reader, Row?)? {
  has_row = reader.next() catch _ { return none }
  row: Row? = if has_row { Row { cells: reader.row } } else { none }
  (reader, row)
}
