// Reads the body of a scope, which says what records a hold covers.
//
//     scope     = ("all records" | condition {"and" condition}) ["."]
//     condition = ["the"] ( ("rule" | field) "is" quoted {"or" quoted}
//                         | event "from" date ["through" date]
//                         | event "through" date )
//
// A name can contain "is", "from" or "through", but never "and". So a range is looked for at the
// end of its condition, and only an "is" that's followed by a quote starts a list.
part specs/scopes

import bitset { BitSet }
import time
import ./calendar { Day }
import ./fields { Field }
import ./names { Names }
import ./problems { Problem }
import ./schedule { Rule }
import ./statements { Quoted, Token, Words, has_word, written }

// A set has the numbers of rules or values. A range includes both of its days.
pub type Condition = rule(BitSet) | field(Text, BitSet) | event(Text, from: Day?, through: Day?)

// "all records" has no conditions. `line` is where the statement starts.
pub data Scope { line: Int, conditions: List<Condition> }

// What a scope can refer to.
pub data Vocabulary { events: Names<Text>, fields: Names<Field>, rules: Names<Frozen<Rule>> }

// The column of the records file that it's about.
pub fn Condition.column(self) -> Str {
  match self {
    :rule(_) => "rule"
    :field(name, _) | :event(name, _, _) => name
  }
}

pub fn read_conditions(take words: Words, vocabulary: Vocabulary) -> List<Condition> {
  // Each word is accounted for, so no condition, name or date is lost, added or misplaced.
  claim if succeeds { is_scope(words, result, vocabulary) }

  words.drop_full_stop()
  if words.tokens[words.at..] is [first, second] and first.says("all") and second.says("records") {
    return []
  }

  spec start = words.at
  spec tokens = words.tokens
  var conditions: List<Condition> = [read_condition(edit words, vocabulary)]
  while words.eat("and") {
    invariant joins(tokens, conditions, start, words.at, vocabulary)

    line = words.line()
    condition = read_condition(edit words, vocabulary)
    if conditions.any(earlier => earlier.column() == condition.column()) {
      fail Problem {
        line,
        message: "the scope already has a condition on \"{condition.column()}\"",
      }
    }

    conditions.push(condition)
  }

  words.expect_end()
  conditions
}

fn read_condition(edit words: Words, vocabulary: Vocabulary) -> Condition {
  claim words.tokens == old words.tokens
  claim if succeeds {
    old words.at < words.at <= words.tokens.size
      and spells(words.tokens, result, old words.at, words.at, vocabulary)
  }

  _ = words.eat("the")
  ahead = words.tokens[words.at..]
  size = ahead.find_where(token => token.says("and")) else ahead.size
  range_at = range_start(ahead[..size], vocabulary)
  list_at = list_start(ahead[..size])
  if range_at is some(at) and (list_at is none or vocabulary.events.has(written(ahead, 0, at))) {
    return read_range(edit words, at, vocabulary)
  }

  name_size = list_at else fail words.expected(
    `a condition such as rule is "Contracts", or created from 2015-01-01 through 2019-12-31`
  )
  read_choice(edit words, name_size, vocabulary)
}

// Where a condition has an "is" that comes after a name and before a quote.
fn list_start(tokens: [Token]) -> Size? {
  for at in 1..tokens.size - 1 {
    if tokens[at].says("is") and tokens[at + 1].text.starts_with("\"") { return at }
  }

  none
}

// Where a condition has the "from" or "through" that comes after an event's name.
fn range_start(tokens: [Token], vocabulary: Vocabulary) -> Size? {
  claim if succeeds and result is some(at) {
    has_word(tokens, at, "from") or has_word(tokens, at, "through")
  }

  if tokens.size < 3 { return none }
  last = tokens.size - 2
  if tokens[last].says("from") { return last }
  if not tokens[last].says("through") { return none }
  if last < 3 or not tokens[last - 2].says("from") { return last }

  // In "NAME from WORD through DATE", the name may take in "from WORD".
  word = tokens[last - 1].text
  if word.bytes.any(byte => byte.is_letter()) { return last }
  (short, long) = (written(tokens, 0, last - 2), written(tokens, 0, last))
  if not vocabulary.events.has(long) { return last - 2 }
  if vocabulary.events.has(short) and time.Date.parse(word) is not none {
    fail Problem {
      line: tokens[0].line,
      message: "this could be about \"{short}\" or \"{long}\". Rename one of those events",
    }
  }

  last
}

fn read_range(edit words: Words, name_size: Size, vocabulary: Vocabulary) -> Condition {
  claim words.tokens == old words.tokens
  claim if succeeds {
    old words.at + name_size <= words.at <= words.tokens.size
      and says_of(
        written(words.tokens, old words.at, old words.at + name_size),
        words.tokens,
        result,
        old words.at + name_size,
        words.at,
        vocabulary,
      )
  }

  line = words.line()
  event = vocabulary.events.find(words.read_written(name_size), line)
  from: Day? = if words.eat("from") { words.read_date() } else { none }
  if not words.eat("through") { return :event(event, from, none) }

  last_line = words.line()
  through = words.read_date()
  if from is some(first) and through < first {
    fail Problem { line: last_line, message: "the range ends before it starts" }
  }

  :event(event, from, through)
}

fn read_choice(edit words: Words, name_size: Size, vocabulary: Vocabulary) -> Condition {
  claim words.tokens == old words.tokens
  claim if succeeds {
    old words.at + name_size < words.at <= words.tokens.size
      and says_of(
        written(words.tokens, old words.at, old words.at + name_size),
        words.tokens,
        result,
        old words.at + name_size,
        words.at,
        vocabulary,
      )
  }

  line = words.line()
  column = words.read_written(name_size)
  words.expect_phrase("is")
  if names.key(column) == "rule" {
    return :rule(find_rules(words.read_list("or", "a name"), vocabulary))
  }

  field = vocabulary.fields.find(column, line)
  :field(field.name, find_values(words.read_list("or", "a name"), field))
}

fn find_rules(listed: [Quoted], vocabulary: Vocabulary) -> BitSet {
  claim if succeeds { are_rules(listed, result, vocabulary) }

  var rules = BitSet.new()
  for name in listed {
    rules.add(vocabulary.rules.find(name.text, name.line).number)
  }

  rules
}

fn find_values(listed: [Quoted], field: Field) -> BitSet {
  claim if succeeds { are_values(listed, result, field) }

  var values = BitSet.new()
  for name in listed { values.add(field.values.find(name.text, name.line)) }

  values
}
