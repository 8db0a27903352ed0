// For claims: which conditions some words spell. This works from the conditions to their words,
// where the parser works the other way.
part of scopes

// Whether the words that are left, all of them, say just these conditions.
pub spec fn is_scope(words: Words, conditions: [Condition], vocabulary: Vocabulary) -> Bool {
  opaque

  tokens = statements.without_full_stop(words.tokens)
  if conditions.size > 0 {
    return joins(tokens, conditions, words.at, tokens.size, vocabulary)
  }

  tokens.size == words.at + 2
    and has_word(tokens, words.at, "all")
    and has_word(tokens, words.at + 1, "records")
}

// Whether the tokens in from..to are those of each condition in turn, with "and" between each two.
spec fn joins(
  tokens: [Token],
  conditions: [Condition],
  from: Int,
  to: Int,
  vocabulary: Vocabulary,
) -> Bool {
  last = conditions.last() else return false
  if conditions.size == 1 { return spells(tokens, last, from, to, vocabulary) }
  any middle in from..to {
    joins(tokens, conditions[..conditions.size - 1], from, middle, vocabulary)
      and has_word(tokens, middle, "and")
      and spells(tokens, last, middle + 1, to, vocabulary)
  }
}

spec fn spells(
  tokens: [Token],
  condition: Condition,
  from: Int,
  to: Int,
  vocabulary: Vocabulary,
) -> Bool {
  opaque

  start = if has_word(tokens, from, "the") { from + 1 } else { from }
  0 <= start and to <= tokens.size and any middle in start..to {
    says_of(written(tokens, start, middle), tokens, condition, middle, to, vocabulary)
  }
}

// Whether the condition is about the named column, and the tokens in from..to are the rest of it.
spec fn says_of(
  column: Text,
  tokens: [Token],
  condition: Condition,
  from: Int,
  to: Int,
  vocabulary: Vocabulary,
) -> Bool {
  match condition {
    :rule(rules) => names.key(column) == "rule"
      and has_word(tokens, from, "is")
      and any listed: List<Quoted> {
        statements.lists(tokens, listed, "or", from + 1, to)
          and are_rules(listed, rules, vocabulary)
      }
    :field(name, values) => vocabulary.fields.meaning(column) is some(field)
      and field.name == name
      and has_word(tokens, from, "is")
      and any listed: List<Quoted> {
        statements.lists(tokens, listed, "or", from + 1, to) and are_values(listed, values, field)
      }
    :event(name, first, last) => {
      middle = if first is none { from } else { from + 2 }
      vocabulary.events.meaning(column) == name
        and (first is not some(day) or is_limit(tokens, from, "from", day))
        and (last is not some(day) or is_limit(tokens, middle, "through", day))
        and (first is not some(a) or last is not some(b) or a <= b)
        and to == if last is none { middle } else { middle + 2 }
    }
  }
}

// Whether each name is a declared rule that's in the set, and the set has no others.
spec fn are_rules(listed: [Quoted], rules: BitSet, vocabulary: Vocabulary) -> Bool {
  (every name in listed { vocabulary.rules.meaning(name.text) is not none })
    and every number: Size {
      rules.has(number)
        == any name in listed { vocabulary.rules.meaning(name.text)?.number == number }
    }
}

spec fn are_values(listed: [Quoted], values: BitSet, field: Field) -> Bool {
  (every name in listed { field.values.meaning(name.text) is not none }) and every number: Size {
    values.has(number) == any name in listed { field.values.meaning(name.text) == number }
  }
}

// The word and then the date, which is never before 1901.
spec fn is_limit(tokens: [Token], at: Int, word: Str, day: Day) -> Bool {
  has_word(tokens, at, word)
    and tokens.get(at + 1) is some(token)
    and time.Date.parse(token.text) is some(date)
    and date.year >= 1901
    and day == date.day_number()
}
