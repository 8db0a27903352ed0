// Refuses the line breaks in a records file's cells that could change what the file says.
import ./line_breaks { has_line_break, is_line_break }
import ./names
import ./problems { Problem }

// The line on which a cell starts, if its row starts on `line`. The CSV library counts only LFs.
pub fn start_line(row: [Text], index: Size, line: Int) -> Int {
  line + row[..index].sum(cell => cell.count("\n"))
}

// Two stray quotes, such as ditto marks, make one valid cell of all that's between them.
pub fn expect_no_hidden_row(row: [Text], index: Size, line: Int, column_count: Size) {
  cell = row[index]
  if cell.count(",") >= column_count - 1 and has_line_break(cell) {
    fail Problem {
      line: start_line(row, index, line),
      message: "this cell has a line break, and enough commas to hide a row. "
        + `Look for a stray ", or put the cell on one line`,
    }
  }
}

// In a list of values or holds, two names on two lines would be read as one.
pub fn expect_unbroken_names(row: [Text], index: Size, line: Int) {
  if not has_line_break(row[index]) { return }
  for name in row[index].split(';') {
    if is_on_several_lines(name) {
      fail Problem {
        line: start_line(row, index, line),
        message: "\"{names.tidy(name)}\" has a line break inside it. Separate names with semicolons",
      }
    }
  }
}

fn is_on_several_lines(name: Str) -> Bool {
  seen = name.chars.filter(character => not names.is_invisible(character))
  first = seen.find_where(character => not character.is_space()) else return false
  last = seen.find_last_where(character => not character.is_space()) else return false
  seen[first..last].any(is_line_break)
}
