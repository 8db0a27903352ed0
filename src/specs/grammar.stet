// For claims: which clause some words spell. This follows the table in README.md, and works from a
// clause to its words, where the parser works the other way.
part of grammar

// Whether all the words that are left say to keep a record until the clause.
pub spec fn is_rule(words: Words, clause: Clause, vocabulary: Vocabulary) -> Bool {
  source = Source { tokens: statements.without_full_stop(words.tokens), vocabulary }
  source.has_word(words.at, "keep")
    and source.has_word(words.at + 1, "until")
    and source.spells(clause, words.at + 2, source.tokens.size, false)
}

pub spec fn Vocabulary.declares(self, event: Text) -> Bool {
  any key: Text { @events.at_key(key) == event }
}

data Source { tokens: List<Token>, vocabulary: Vocabulary }

// Whether the tokens in from..to, with none left over, are a way to write the clause.
spec fn Source.spells(self, clause: Clause, from: Int, to: Int, is_branch: Bool) -> Bool {
  decreases (max(to - from, 0), 0)

  start = if @has_word(from, "the") { from + 1 } else { from }
  if start >= to { return false }
  if @has_word(start, "(") {
    return @has_word(to - 1, ")") and @spells(clause, start + 1, to - 1, false)
  }

  match clause {
    :event(name) =>
      @is_phrase(start, to) and @vocabulary.events.meaning(joined(@tokens, start, to)) == name
    :after(period, inner) => any middle in start..to {
      @is_phrase(start, middle)
        and period_of(joined(@tokens, start, middle)) == period
        and @has_word(middle, "after")
        and @spells(inner, middle + 1, to, is_branch)
    }
    :cutoff(year_end, inner) => @opens(start, "cutoff")
      and @vocabulary.year_end == year_end
      and @spells(inner, start + 2, to, is_branch)
    :later_of(branches) => not is_branch
      and @opens(start, "later")
      and branches.size >= 2
      and @lists(branches, start + 2, to)
    :earlier_of(branches) => not is_branch
      and @opens(start, "earlier")
      and branches.size >= 2
      and @lists(branches, start + 2, to)
  }
}

// Whether the tokens are those of each branch in turn, with a separator between each two.
spec fn Source.lists(self, branches: [Clause], from: Int, to: Int) -> Bool {
  decreases (max(to - from, 0), 1)

  last = branches.last() else return false
  if branches.size == 1 { return @spells(last, from, to, true) }
  any middle in from..to {
    @lists(branches[..branches.size - 1], from, middle)
      and @separator_size(middle) > 0
      and @spells(last, middle + @separator_size(middle), to, true)
  }
}

spec fn Source.separator_size(self, at: Int) -> Int {
  if @has_word(at, ",") and @has_word(at + 1, "and") { return 2 }
  if @has_word(at, ",") or @has_word(at, "and") { 1 } else { 0 }
}

spec fn Source.opens(self, at: Int, word: Str) -> Bool {
  @has_word(at, word) and @has_word(at + 1, "of")
}

spec fn Source.has_word(self, at: Int, word: Str) -> Bool { statements.has_word(@tokens, at, word) }

spec fn Source.is_phrase(self, from: Int, to: Int) -> Bool {
  0 <= from < to <= @tokens.size
    and every at in from..to { not reserved.any(word => @has_word(at, word)) }
}

fn joined(tokens: [Token], from: Size, to: Size) -> Text {
  tokens[from..to].map(token => token.text).join(" ")
}
