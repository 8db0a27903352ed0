// Reads a rules file, whose statements may come in any order.
part specs/schedule

import time
import ./calendar { YearEnd }
import ./clauses { Clause }
import ./disposal { Hold }
import ./fields { Field }
import ./grammar
import ./hints { with_hints }
import ./names { Names }
import ./problems { Problem }
import ./scopes { Scope }
import ./statements { Block, Keyword, Statement, Words }

// Rules are numbered from 0, so that a scope can look one up in a bit set.
pub data Rule { name: Text, number: Size, clause: Clause }
pub type Rules = Names<Frozen<Rule>>

// A hold and its scopes, in the order of their lines.
pub data Notice { hold: Hold, scopes: List<Scope> }

pub data Schedule {
  events: Names<Text> = names.declaring<Text>(:event),
  fields: Names<Field> = names.declaring<Field>(:field),
  holds: Names<Hold> = names.declaring<Hold>(:hold),
  rules: Rules = names.declaring<Frozen<Rule>>(:rule),
  notices: List<Notice> = [],  // for the holds that have a scope, in the order of `holds`
  year_end: YearEnd? = none,
}

// The columns of the records file that aren't events or fields.
pub type FixedColumn = record | rule | holds

fn Schedule.vocabulary(self) -> grammar.Vocabulary {
  grammar.Vocabulary { events: @events, year_end: @year_end }
}

fn Schedule.scope_vocabulary(self) -> scopes.Vocabulary {
  scopes.Vocabulary { events: @events, fields: @fields, rules: @rules }
}

pub fn parse(source: Str) -> Schedule {
  // No statement is skipped, has a bad line, or is overridden by another.
  claim if succeeds {
    every block in statements.split(source) {
      block is :good(_)
        and result.has_declaration(block)
        and has_rule(result.rules, block, result.vocabulary())
    }
  }

  // Each scope goes to its own hold, and none is made up.
  claim if succeeds {
    known = result.scope_vocabulary()
    (every block in statements.split(source) {
      has_scope(result.notices, block, result.holds, known)
    }) and are_scopes_of(result.notices, statements.split(source), result.holds, known)
  }

  // It has no name that no statement declares.
  claim if succeeds { result.has_only_names_of(statements.split(source)) }

  // A stage's mistakes end the reading, or the next would blame what refers to them too.
  all = statements.split(source)
  var schedule = read_declarations(all)
  schedule.rules = schedule.read_rules(all)
  schedule.notices = schedule.read_scopes(all)
  schedule
}

// Gives a schedule that has no rules or scopes yet.
fn read_declarations(all: [Block]) -> Schedule {
  claim if succeeds {
    every block in all { result.has_declaration(block) }
  }

  claim if succeeds { result.has_only_names_of(all) }

  var schedule = Schedule {}, found = List<Problem>()
  for index, block in all {
    invariant if found.is_empty() {
      every done in all[..index] { schedule.has_declaration(done) }
    }

    if block.keyword() is :rule | :scope { continue }
    schedule.add_declaration(block.statement()) catch problem { found.push(problem) }
  }

  problems.fail_if_any(found)
  schedule
}

fn Schedule.read_rules(self, all: [Block]) -> Rules {
  claim if succeeds {
    (every block in all { has_rule(result, block, @vocabulary()) }) and are_rules_of(result, all)
  }

  vocabulary = @vocabulary()
  var rules = names.declaring<Frozen<Rule>>(:rule), found = List<Problem>()
  for index, block in all {
    invariant if found.is_empty() {
      every done in all[..index] { has_rule(rules, done, vocabulary) }
    }

    if block.keyword() != :rule { continue }
    add_rule(edit rules, block.statement(), vocabulary) catch problem { found.push(problem) }
  }

  problems.fail_if_any(with_hints(found, self))
  rules
}

fn Schedule.read_scopes(self, all: [Block]) -> List<Notice> {
  claim if succeeds {
    (every block in all { has_scope(result, block, @holds, @scope_vocabulary()) })
      and are_scopes_of(result, all, @holds, @scope_vocabulary())
  }

  vocabulary = @scope_vocabulary()
  var by_hold = Map<Hold, List<Scope>>(), found = List<Problem>()
  for index, block in all {
    // Each scope so far is filed under its own hold.
    invariant if found.is_empty() {
      every done in all[..index] {
        done.keyword() != :scope or any hold: Hold {
          by_hold.get(hold) is some(of_hold)
            and any scope in of_hold { gives_scope(done, hold, scope, @holds, vocabulary) }
        }
      }
    }

    // No scope is made up.
    invariant every hold, of_hold in by_hold {
      every scope in of_hold {
        any done in all { gives_scope(done, hold, scope, @holds, vocabulary) }
      }
    }

    if block.keyword() != :scope { continue }
    (hold, scope) = @read_scope(block.statement(), vocabulary) catch problem {
      found.push(problem)
      continue
    }

    prove gives_scope(block, hold, scope, @holds, vocabulary)
    by_hold.get_or_insert(hold, []).push(scope)
  }

  problems.fail_if_any(with_hints(found, self))
  @holds.entries().filter_map(entry => {
    Notice { hold: entry.value, scopes: try by_hold.get(entry.value) }
  })
}

fn Schedule.add_declaration(edit self, statement: Statement) {
  claim if succeeds { @has_declared(statement, names.key(statement.name())) }

  // What was declared before stays as it was, and nothing else is added.
  claim old @year_end is none or @year_end == old @year_end
  claim every key: Text {
    ((old self).events.at_key(key) is none or @events.at_key(key) == (old self).events.at_key(key))
      and ((old self).fields.at_key(key) is none
        or identical(@fields.at_key(key), (old self).fields.at_key(key)))
      and ((old self).holds.at_key(key) is none
        or @holds.at_key(key) == (old self).holds.at_key(key))
  }

  claim every kind: Keyword {
    every key: Text {
      if @has_name(kind, key) {
        (old self).has_name(kind, key) or declares(statement, kind, key)
      }
    }
  }

  name = statement.name()
  match statement.keyword {
    :fiscal => @set_year_end(statement)
    :event => @add_event(name, statement)
    :field => @add_field(name, statement)
    :hold => @add_hold(name, statement)
    :rule | :scope => panic("rules and scopes are read in later stages")
  }
}

fn Schedule.set_year_end(edit self, statement: Statement) {
  line = statement.line
  if @year_end is not none {
    fail Problem { line, message: "the fiscal year is already defined" }
  }

  var words = Words.new(statement.heading, line)
  words.expect_phrase("fiscal year ends")
  first = words.next() else ""
  second = words.next() else ""
  @year_end = year_end_of(first, second) else year_end_of(second, first)
  if @year_end is none {
    fail Problem { line, message: `expected a day of the year, such as "June 30"` }
  }

  words.expect_end()
  statement.body.expect_end()
}

fn year_end_of(month_name: Str, day: Str) -> YearEnd? {
  index = try time.month_names.find_where(name => name.equals_no_case_ascii(month_name))
  YearEnd.of(index + 1, try day.to_int())
}

// Events and fields are both columns of the records file. `what` is "an event" or "a field".
fn expect_column_name(name: Str, line: Int, what: Str) {
  if FixedColumn.from_name(names.key(name)) is not none {
    fail Problem {
      line,
      message: "\"{name}\" is a column of the records file, so it can't be {what}",
    }
  }

  if not grammar.can_name_event(name) {
    fail Problem {
      line,
      message: "{what}'s name "
        + `can't start with "the", end with a full stop, or contain a comma, a parenthesis, "and", "after", "cutoff", "earlier" or "later"`,
    }
  }
}

fn Schedule.add_event(edit self, name: Str, statement: Statement) {
  line = statement.line
  expect_column_name(name, line, "an event")
  if @fields.has(name) {
    fail Problem { line, message: "\"{name}\" is a field, so it can't be an event" }
  }

  statement.body.expect_end()
  @events.declare(name, line, name)
}

fn Schedule.add_field(edit self, name: Str, statement: Statement) {
  line = statement.line
  expect_column_name(name, line, "a field")
  if @events.has(name) {
    fail Problem { line, message: "\"{name}\" is an event, so it can't be a field" }
  }

  if statement.body.is_at_end() {
    fail Problem {
      line,
      message: `the field needs a colon and its values, such as "Sales", "Legal"`,
    }
  }

  @fields.declare(name, line, fields.read_field(name, statement.body))
}

fn Schedule.add_hold(edit self, name: Str, statement: Statement) {
  if name.contains(";") {
    fail Problem {
      line: statement.line,
      message: "a hold's name can't contain a semicolon, which separates a record's holds",
    }
  }

  @holds.declare(name, statement.line, Hold { name, lifted: read_lifting(name, statement) })
}

// A hold has a colon just when it's lifted. So if its first line is lost, the hold above can't take
// its "lifted" line.
fn read_lifting(name: Str, statement: Statement) -> calendar.Day? {
  claim if succeeds { gives_lifting(statement, result) }

  var words = statement.body
  if not statement.has_colon {
    if words.is_at_end() { return none }
    fail Problem {
      line: words.line(),
      message: "this line continues the hold \"{name}\", which needs a colon after its name to be lifted",
    }
  }

  words.expect_phrase("lifted")
  lifted = words.read_date()
  words.expect_end()
  lifted
}

fn add_rule(edit rules: Rules, statement: Statement, vocabulary: grammar.Vocabulary) {
  if statement.body.is_at_end() {
    fail Problem {
      line: statement.line,
      message: `expected "rule NAME: keep until ...", with a colon after the name`,
    }
  }

  name = statement.name()
  clause = grammar.read_rule(statement.body, vocabulary)
  rules.declare(name, statement.line, Frozen.of(Rule { name, number: rules.size(), clause }))
}

fn Schedule.read_scope(self, statement: Statement, vocabulary: scopes.Vocabulary) -> (Hold, Scope) {
  claim if succeeds {
    @holds.meaning(statement.name()) == result.0
      and result.1.line == statement.line
      and scopes.is_scope(statement.body, result.1.conditions, vocabulary)
  }

  line = statement.line
  if statement.body.is_at_end() {
    fail Problem {
      line,
      message: `expected "scope HOLD: ...", with "all records" or a condition after the colon`,
    }
  }

  hold = @holds.find(statement.name(), line)
  (hold, Scope { line, conditions: scopes.read_conditions(statement.body, vocabulary) })
}
