// For claims: the rows of a file, as the CSV library reads them.
import csv

pub data Row { cells: List<Text> }

// `rows` has those after the header that aren't blank.
pub spec data Reading { reader: csv.Reader, header: Row, rows: List<Row>, is_done: Bool }

// Reads the header, and then asks for a row `steps` times. It's none if that meets invalid CSV.
pub spec fn reading_after(source: Str, steps: Int) -> Reading? {
  if steps <= 0 {
    (reader, first) = try next_row(csv.reader(source, ','))
    return Reading { reader, header: first else Row { cells: [] }, rows: [], is_done: false }
  }

  before = try reading_after(source, steps - 1)
  (reader, next) = try next_row(before.reader)
  rows = if next is some(row) and any cell in row.cells { not cell.is_blank() } {
    before.rows + [row]
  } else {
    before.rows
  }

  Reading { reader, header: before.header, rows, is_done: next is none }
}

fn next_row(take reader: csv.Reader) -> (csv.Reader, Row?)? {
  has_row = reader.next() catch _ { return none }
  row: Row? = if has_row { Row { cells: reader.row } } else { none }
  (reader, row)
}
