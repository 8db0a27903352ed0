// Mistakes in the user's files.
import ./names { Kind }

pub data Problem { line: Int, message: Text, unknown: UnknownName? = none }

// A name that was used as a `kind`, such as an event or a hold, and that isn't one.
pub data UnknownName { kind: Kind, name: Text }

// All that were found in one file, in order of their lines.
pub data Problems { all: List<Problem> }

pub fn fail_if_any(problems: [Problem]) {
  if not problems.is_empty() {
    fail Problems { all: problems.sorted_by(problem => problem.line) }
  }
}
