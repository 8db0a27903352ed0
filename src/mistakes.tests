// For tests: the mistakes that a reader finds, each as "LINE: MESSAGE", and the messages that
// several files expect. Those are written out apart from the code's, so that a slip in one shows.
import ./problems { Problem }
import ./records
import ./schedule

pub const number_sign = `a name can't contain "#". Put spaces around a comment's "#"`

pub const stray_line = "this line would continue a statement past a comment at the left margin. "
  + "Indent the comment, or comment this line out too"

pub const hidden_row = "this cell has a line break, and enough commas to hide a row. "
  + `Look for a stray ", or put the cell on one line`

pub const use_semicolons = "has a line break inside it. Separate names with semicolons"

fn shown(problem: Problem) -> Text { "{problem.line}: {problem.message}" }

// Those of the records file if there is one, and otherwise those of the schedule.
pub fn errors(rules_text: Str, records_text: Str? = none) -> List<Text> {
  policy = schedule.parse(rules_text) catch found {
    if records_text is not none { panic("the rules are valid") }
    return found.all.map(shown)
  }

  source = records_text else return []
  _ = records.parse(source, policy) catch found { return found.all.map(shown) }
  []
}

// For a reader that stops at its first mistake.
pub fn refusal<T: Owned>(parse: fn() -> T fails Problem) -> Text {
  _ = parse() catch problem { return shown(problem) }
  "accepted"
}
