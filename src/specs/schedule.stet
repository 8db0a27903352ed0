// For claims: what it means for a schedule to be that of some statements.
part of schedule

// Whether the schedule has what the statement declares, given the key of the name in it. A rule or
// a scope is read later.
spec fn Schedule.has_declaration(self, statement: Statement, key: Text) -> Bool {
  (some(keyword), name) = split_heading(statement) else return false
  match keyword {
    :fiscal => @year_end is some(year_end) and gives_year_end(statement, year_end)
    :event => @events.at_key(key) == name
    :field => @fields.at_key(key) is some(field)
      and field.name == name
      and field.is_declared_by(statement.body)
    :hold => @holds.at_key(key) is some(hold)
      and hold.name == name
      and gives_lifting(statement, hold.lifted)
    :rule | :scope => true
  }
}

// Whether the statement, if it's a rule, is among the rules.
spec fn has_rule(rules: Rules, statement: Statement, vocabulary: grammar.Vocabulary) -> Bool {
  (some(:rule), name) = split_heading(statement) else return true
  rules.meaning(name) is some(rule)
    and rule.name == name
    and grammar.is_rule(statement.body, rule.clause, vocabulary)
}

// Whether each rule comes from one of the statements.
spec fn are_rules_of(rules: Rules, all: [Statement]) -> Bool {
  every key: Text {
    if rules.at_key(key) is not none {
      any statement in all { declares(statement, :rule, key) }
    }
  }
}

spec fn gives_year_end(statement: Statement, year_end: YearEnd) -> Bool {
  [_fiscal, _year, _ends, first, second] =
    Words.new(statement.heading, statement.line).tokens else return false
  year_end == (year_end_of(first.text, second.text) else year_end_of(second.text, first.text))
}

spec fn Schedule.has_name(self, keyword: Keyword, key: Text) -> Bool {
  match keyword {
    :fiscal | :scope => false
    :event => @events.at_key(key) is not none
    :field => @fields.at_key(key) is not none
    :hold => @holds.at_key(key) is not none
    :rule => @rules.at_key(key) is not none
  }
}

// Whether each of its names is declared by one of the statements.
spec fn Schedule.has_only_names_of(self, all: [Statement]) -> Bool {
  every keyword: Keyword {
    every key: Text {
      if @has_name(keyword, key) {
        any statement in all { declares(statement, keyword, key) }
      }
    }
  }
}

spec fn declares(statement: Statement, keyword: Keyword, key: Text) -> Bool {
  (first_word, name) = split_heading(statement)
  first_word == keyword and names.key(name) == key
}

// A hold is only lifted if its statement goes on with just a colon, "lifted" and a date, which is
// never before 1901.
spec fn gives_lifting(statement: Statement, lifted: calendar.Day?) -> Bool {
  words = statement.body
  if not statement.has_colon { return words.at >= words.tokens.size and lifted is none }
  words.tokens.size == words.at + 2
    and statements.has_word(words.tokens, words.at, "lifted")
    and time.Date.parse(words.tokens[words.at + 1].text) is some(date)
    and date.year >= 1901
    and lifted == date.day_number()
}

fn key_of(statement: Statement) -> Text { names.key(split_heading(statement).1) }

// Whether the scope is the one that the statement gives to the hold of this name.
spec fn gives_scope(
  statement: Statement,
  hold_name: Text,
  scope: Scope,
  holds: Names<Hold>,
  vocabulary: scopes.Vocabulary,
) -> Bool {
  opaque

  (some(:scope), name) = split_heading(statement) else return false
  holds.meaning(name)?.name == hold_name
    and scope.line == statement.line
    and scopes.is_scope(statement.body, scope.conditions, vocabulary)
}

// Whether the statement, if it's a scope, is among those of its hold.
spec fn has_scope(
  by_hold: Scopes,
  statement: Statement,
  holds: Names<Hold>,
  vocabulary: scopes.Vocabulary,
) -> Bool {
  split_heading(statement).0 != :scope or any name: Text {
    by_hold.get(name) is some(of_hold)
      and any scope in of_hold { gives_scope(statement, name, scope, holds, vocabulary) }
  }
}

// Whether each scope comes from one of the statements.
spec fn are_scopes_of(
  by_hold: Scopes,
  all: [Statement],
  holds: Names<Hold>,
  vocabulary: scopes.Vocabulary,
) -> Bool {
  every name, of_hold in by_hold {
    every scope in of_hold {
      any statement in all { gives_scope(statement, name, scope, holds, vocabulary) }
    }
  }
}
