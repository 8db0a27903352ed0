// Adds "Did you mean" to the mistakes that are near misses of a declared name.
import ./edits { Pattern, Word }
import ./names { Kind }
import ./problems { Problem, UnknownName }
import ./schedule { Schedule }

// Each hint is a search of the schedule, and a file can have a mistake in every row.
const most_hints = 100

pub fn with_hints(take found: List<Problem>, policy: Schedule) -> List<Problem> {
  claim result.size == found.size

  var by_kind = Map<Kind, Suggestions>()
  for index in 0..min(found.size, most_hints) {
    edit problem = found[index]
    UnknownName { kind, name } = problem.unknown else continue
    if not by_kind.has(kind) { by_kind[kind] = Suggestions.new(candidates(kind, policy)) }
    problem.message += by_kind[kind].hint(name)
  }

  found
}

// The names that could have been meant by an unknown one of this kind.
fn candidates(kind: Kind, policy: Schedule) -> List<Text> {
  match kind {
    :event => policy.events.spellings()
    :field => policy.fields.spellings() + ["rule"]  // A scope can have either before its "is".
    :event_or_field => policy.events.spellings() + policy.fields.spellings()
    :value(name) => {
      field = policy.fields.get(name) else panic("a value is only looked up in a declared field")
      field.values.spellings()
    }
    :hold => policy.holds.spellings()
    :rule => policy.rules.spellings()
    :record => []  // Nothing refers to a record.
  }
}

// The names that a hint can suggest. Making one takes longer than searching it.
type Suggestions { all: List<Suggestion> }
type Suggestion { spelling: Text, word: Word }

fn Suggestions.new(spellings: [Text]) -> Suggestions {
  Suggestions {
    all: spellings.map(spelling => Suggestion { spelling, word: Word.new(names.key(spelling)) }),
  }
}

// What to add to the message about an unknown name, if it's a near miss of one of these.
fn Suggestions.hint(self, name: Str) -> Text {
  typed = Word.new(names.key(name))
  var most_edits = max(typed.letters.size / 3, 1), hint = ""

  // A runaway cell is longer than any name, and its pattern could be huge.
  if @all.all(known => known.word.letters.size < typed.letters.size - most_edits) { return hint }

  var pattern = Pattern.new(typed)
  for known in @all {
    count = pattern.edits_to(known.word, most_edits) else continue
    hint = ". Did you mean \"{known.spelling}\"?"
    most_edits = count - 1  // A tie goes to the first.
  }

  hint
}
