// Reads the body of a rule.
//
//     rule    = "keep until" clause ["."]
//     clause  = ["the"] ( event
//                       | count unit "after" clause
//                       | "cutoff of" clause
//                       | ("later of" | "earlier of") clause {("," | "and" | ", and") clause}
//                       | "(" clause ")" )
//
// A later-of or earlier-of clause inside another needs parentheses, since a reader couldn't
// otherwise tell which of them the next "and" belongs to.
part specs/grammar

import ./calendar { Period, Unit, YearEnd }
import ./clauses { Branches, Clause }
import ./names { Names }
import ./problems { Problem }
import ./statements { Token, Words }

// What a rule can refer to. Each event's value is its name as it was declared.
pub data Vocabulary { events: Names<Text>, year_end: YearEnd? }

// These end an event's name, so it can't contain them.
const reserved: List<Text> = ["after", "and", "cutoff", "earlier", "later", ",", "(", ")"]

const number_words: List<Text> = [
  "zero", "one", "two", "three", "four", "five", "six", "seven", "eight", "nine", "ten", "eleven",
  "twelve", "thirteen", "fourteen", "fifteen", "sixteen", "seventeen", "eighteen", "nineteen",
  "twenty",
]

pub fn read_rule(take words: Words, vocabulary: Vocabulary) -> Clause {
  // Each word is accounted for, so no branch, period or cutoff is lost, added or misplaced.
  claim if succeeds { is_rule(words, result, vocabulary) }

  // A rule only names events that were declared.
  claim every event: Text {
    if succeeds and clauses.mentions(result, event) { vocabulary.declares(event) }
  }

  words.drop_full_stop()
  words.expect_phrase("keep until")
  clause = read_clause(edit words, vocabulary, is_branch: false) catch TooDeep {} {
    fail Problem { line: words.line(), message: "clauses are nested more than 1,000 deep" }
  }

  words.expect_end()
  clause
}

// Whether a rule that wrote this name would be read as naming just that.
pub fn can_name_event(name: Str) -> Bool {
  var words = Words.new(name, 0)
  words.drop_full_stop()
  not words.eat("the") and read_phrase(edit words) == name
}

fn read_clause(edit words: Words, vocabulary: Vocabulary, is_branch: Bool = true) -> Clause {
  spec source = Source { tokens: old words.tokens, vocabulary }
  claim words.tokens == old words.tokens and words.at >= old words.at
  claim if succeeds { source.spells(result, old words.at, words.at, is_branch) }
  claim if succeeds { words.at <= words.tokens.size }
  claim every event: Text {
    if succeeds and clauses.mentions(result, event) { vocabulary.declares(event) }
  }

  max_depth 1000  // The stack has to hold this many levels here, and in each walk of a clause.

  _ = words.eat("the")
  line = words.line()
  if words.eat("(") {
    clause = read_clause(edit words, vocabulary, is_branch: false)
    words.expect_phrase(")")
    return clause
  }

  if words.eat("cutoff") {
    words.expect_phrase("of")
    year_end = vocabulary.year_end else fail Problem {
      line,
      message: `a cutoff needs a line such as "fiscal year ends June 30"`,
    }

    return :cutoff(year_end, read_clause(edit words, vocabulary, is_branch))
  }

  if is_branch and (words.is_next("later") or words.is_next("earlier")) {
    fail Problem { line, message: "put this clause in parentheses, to show where it ends" }
  }

  if words.eat("later") { return :later_of(read_branches(edit words, vocabulary)) }
  if words.eat("earlier") { return :earlier_of(read_branches(edit words, vocabulary)) }

  phrase = read_phrase(edit words)
  if phrase.is_empty() { fail words.expected("an event, a period or a clause") }
  if not words.eat("after") { return :event(vocabulary.events.find(phrase, line)) }

  period = period_of(phrase) else fail Problem {
    line,
    message: "expected a period such as \"7 years\", \"6 months\" or \"90 days\", but found \"{phrase}\"",
  }

  :after(period, read_clause(edit words, vocabulary, is_branch))
}

fn read_branches(edit words: Words, vocabulary: Vocabulary) -> Branches {
  spec source = Source { tokens: old words.tokens, vocabulary }
  claim words.tokens == old words.tokens and words.at >= old words.at
  claim if succeeds {
    source.has_word(old words.at, "of")
      and result.size >= 2
      and source.lists(result, old words.at + 1, words.at)
  }

  claim if succeeds { words.at <= words.tokens.size }
  claim every event: Text {
    if succeeds and (any branch in result { clauses.mentions(branch, event) }) {
      vocabulary.declares(event)
    }
  }

  words.expect_phrase("of")
  var branches: List<Clause> = [read_clause(edit words, vocabulary)]
  while eat_separator(edit words) {
    invariant words.tokens == old words.tokens and words.at > old words.at

    // The branches so far account for all the words so far.
    invariant source.lists(branches, old words.at + 1, words.at)

    branches.push(read_clause(edit words, vocabulary))
  }

  if branches.size < 2 { fail words.expected(`"and" and a second branch`) }
  branches
}

fn eat_separator(edit words: Words) -> Bool {
  has_comma = words.eat(",")
  words.eat("and") or has_comma
}

// Reads as far as the next reserved word.
fn read_phrase(edit words: Words) -> Text {
  claim words.tokens == old words.tokens and words.at >= old words.at
  claim if words.at == old words.at {
    result.is_empty()
  } else {
    words.at <= words.tokens.size and result == joined(words.tokens, old words.at, words.at)
  }

  claim every at in old words.at..words.at {
    not reserved.any(word => statements.has_word(words.tokens, at, word))
  }

  var phrase = List<Text>()
  while not reserved.any(word => words.is_next(word)) and words.next() is some(word) {
    invariant phrase.size == words.at - old words.at
    invariant words.at == old words.at
      or words.at <= words.tokens.size
        and phrase == words.tokens[old words.at..words.at].map(token => token.text)

    phrase.push(word)
  }

  phrase.join(" ")
}

fn period_of(phrase: Str) -> Period? {
  lowered = phrase.lower_ascii()
  (number, some(unit)) = lowered.cut(' ') else return none
  count = if number_words.find(number) is some(count) {
    u32.of(count)
  } else {
    u32.of(try number.to_u64())
  }

  Period { count: try count, unit: try Unit.from_name(unit.trim_suffix("s")) }
}
