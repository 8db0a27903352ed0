// Steps through the rows of a CSV file that aren't blank.
part specs/rows

import csv

// Moves the reader to the next row that isn't blank. Returns false if there's none.
pub fn advance(edit reader: csv.Reader) -> Bool {
  claim if succeeds and result { gives_row(old reader, Row { cells: reader.row }, reader) }
  claim if succeeds and not result { is_at_end(old reader) }

  spec var blanks = Count { value: 0 }
  while reader.next() {
    invariant blanks.value >= 0 and identical(past_blanks(old reader, blanks), some(reader))

    if not reader.row.all(cell => cell.is_blank()) { return true }
    spec blanks = Count { value: blanks.value + 1 }
  }

  false
}
