// For claims: what it means for a schedule to be that of some statements.
part of schedule

// Whether the block, unless it's a rule or a scope, is a declaration that the schedule has.
spec fn Schedule.has_declaration(self, block: Block) -> Bool {
  block.keyword() is :rule | :scope
    or block is :good(statement) and @has_declared(statement, names.key(statement.name()))
}

// Whether the schedule has what the statement declares, given the key of the name in it.
spec fn Schedule.has_declared(self, statement: Statement, key: Text) -> Bool {
  name = statement.name()
  match statement.keyword {
    :fiscal => @year_end is some(year_end) and gives_year_end(statement, year_end)
    :event => @events.at_key(key) == name
    :field => @fields.at_key(key) is some(field)
      and field.name == name
      and field.is_declared_by(statement.body)
    :hold => @holds.at_key(key) is some(hold)
      and hold.name == name
      and gives_lifting(statement, hold.lifted)
    :rule | :scope => false
  }
}

// Whether the block, if it's a rule, is among the rules.
spec fn has_rule(rules: Rules, block: Block, vocabulary: grammar.Vocabulary) -> Bool {
  if block.keyword() != :rule { return true }
  block is :good(statement)
    and rules.meaning(statement.name()) is some(rule)
    and rule.name == statement.name()
    and grammar.is_rule(statement.body, rule.clause, vocabulary)
}

// Whether each rule comes from one of the statements.
spec fn are_rules_of(rules: Rules, all: [Block]) -> Bool {
  every key: Text {
    if rules.at_key(key) is not none {
      any block in all {
        block is :good(statement) and declares(statement, :rule, key)
      }
    }
  }
}

spec fn gives_year_end(statement: Statement, year_end: YearEnd) -> Bool {
  [_fiscal, _year, _ends, first, second] =
    Words.new(statement.heading, statement.line).tokens else return false
  year_end == (year_end_of(first.text, second.text) else year_end_of(second.text, first.text))
}

spec fn Schedule.has_name(self, keyword: Keyword, key: Text) -> Bool {
  match keyword {
    :fiscal | :scope => false
    :event => @events.at_key(key) is not none
    :field => @fields.at_key(key) is not none
    :hold => @holds.at_key(key) is not none
    :rule => @rules.at_key(key) is not none
  }
}

// Whether each of its names is declared by one of the statements.
spec fn Schedule.has_only_names_of(self, all: [Block]) -> Bool {
  every keyword: Keyword {
    every key: Text {
      if @has_name(keyword, key) {
        any block in all {
          block is :good(statement) and declares(statement, keyword, key)
        }
      }
    }
  }
}

spec fn declares(statement: Statement, keyword: Keyword, key: Text) -> Bool {
  statement.keyword == keyword and names.key(statement.name()) == key
}

// A hold is only lifted if its statement goes on with just a colon, "lifted" and a date, which is
// never before 1901.
spec fn gives_lifting(statement: Statement, lifted: calendar.Day?) -> Bool {
  words = statement.body
  if not statement.has_colon { return words.at >= words.tokens.size and lifted is none }
  words.tokens.size == words.at + 2
    and statements.has_word(words.tokens, words.at, "lifted")
    and time.Date.parse(words.tokens[words.at + 1].text) is some(date)
    and date.year >= 1901
    and lifted == date.day_number()
}

// Whether the scope is the one that the block gives to this hold.
spec fn gives_scope(
  block: Block,
  hold: Hold,
  scope: Scope,
  holds: Names<Hold>,
  vocabulary: scopes.Vocabulary,
) -> Bool {
  opaque

  block is :good(statement)
    and statement.keyword == :scope
    and holds.meaning(statement.name()) == hold
    and scope.line == statement.line
    and scopes.is_scope(statement.body, scope.conditions, vocabulary)
}

// Whether the block, if it's a scope, is among those of its hold.
spec fn has_scope(
  notices: [Notice],
  block: Block,
  holds: Names<Hold>,
  vocabulary: scopes.Vocabulary,
) -> Bool {
  block.keyword() != :scope or any notice in notices {
    any scope in notice.scopes { gives_scope(block, notice.hold, scope, holds, vocabulary) }
  }
}

// Whether each scope comes from one of the statements.
spec fn are_scopes_of(
  notices: [Notice],
  all: [Block],
  holds: Names<Hold>,
  vocabulary: scopes.Vocabulary,
) -> Bool {
  every notice in notices {
    every scope in notice.scopes {
      any block in all { gives_scope(block, notice.hold, scope, holds, vocabulary) }
    }
  }
}
