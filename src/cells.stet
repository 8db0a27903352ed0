// Reads the lists in a records file's cells, and refuses the line breaks that could change what the
// file says.
import ./line_breaks { has_line_break, is_line_break }
import ./names { Names }
import ./problems { Problem }

// The line on which a cell starts, if its row starts on `line`. The CSV library counts only LFs.
pub fn start_line(row: [Text], index: Size, line: Int) -> Int {
  line + row[..index].sum(cell => cell.count("\n"))
}

// Two stray quotes, such as ditto marks, make one valid cell of all that's between them.
pub fn expect_no_hidden_row(row: [Text], index: Size, line: Int, column_count: Size) {
  cell = row[index]
  if cell.count(",") >= column_count - 1 and has_line_break(cell) {
    fail Problem {
      line: start_line(row, index, line),
      message: "this cell has a line break, and enough commas to hide a row. "
        + `Look for a stray ", or put the cell on one line`,
    }
  }
}

// A mistake is reported on its row's first line, or where a cell with a line break starts.
pub spec fn points_into(problem: Problem, row: [Text], line: Int) -> Bool {
  problem.line == line
    or problem.unknown is none and any i in 0..row.size {
      has_line_break(row[i]) and problem.line == start_line(row, i, line)
    }
}

// Whether each name in the cell was declared and is among `found`, which has nothing else. A stray
// semicolon names nothing.
pub spec fn lists<T: Equal + Copy>(cell: Str, found: [T], known: Names<T>) -> Bool {
  (every name in cell.split(';') {
    name.is_blank() or known.meaning(name) is some(item) and found.has(item)
  })
    and every item in found {
      any name in cell.split(';') { not name.is_blank() and known.meaning(name) == item }
    }
}

// Gives the holds or the values that a cell lists, with semicolons between their names.
pub fn read_list<T: Equal + Copy + Owned>(
  row: [Text],
  index: Size,
  line: Int,
  known: Names<T>,
) -> List<T> {
  claim if succeeds { lists(row[index], result, known) }
  claim if fails problem { points_into(problem, row, line) }

  listed = row[index].split(';').filter(name => not name.is_blank())

  // Two names on two lines would be read as one.
  if has_line_break(row[index]) and listed.first_where(is_on_several_lines) is some(name) {
    fail Problem {
      line: start_line(row, index, line),
      message: "\"{names.tidy(name)}\" has a line break inside it. Separate names with semicolons",
    }
  }

  var found = List<T>()
  for name in listed {
    found.push(known.get(name) else fail names.unknown(known.kind, names.tidy(name), line))
  }

  found
}

fn is_on_several_lines(name: Str) -> Bool {
  seen = name.chars.filter(character => not names.is_invisible(character))
  first = seen.find_where(character => not character.is_space()) else return false
  last = seen.find_last_where(character => not character.is_space()) else return false
  seen[first..last].any(is_line_break)
}
