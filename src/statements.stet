// Splits a rules file into statements, and reads a statement's words one at a time.
import time
import ./calendar
import ./line_breaks { numbered_lines }
import ./names
import ./problems { Problem }

// A word, a comma or a parenthesis.
pub data Token {
  text: Text,
  line: Int,
  is_joined: Bool = false,  // There's no space before it, which matters inside quotes.
}

pub fn Token.says(self, word: Str) -> Bool { @text.equals_no_case_ascii(word) }

pub type Words { pub readonly tokens: List<Token> = [], pub readonly at: Size = 0, last_line: Int }

pub type Keyword = fiscal | event | field | hold | rule | scope

// The heading is a statement's first line as far as a colon. The body is the rest of that line, and
// the indented lines below it.
pub data Statement { line: Int, keyword: Keyword, heading: Text, has_colon: Bool, body: Words }

// The heading without its keyword.
pub fn Statement.name(self) -> Str { @heading.cut(' ').1 else "" }

// A line and those that continue it. A block with a mistake has no words for a reader to misread.
pub type Block = good(Statement) | no_keyword(line: Int) | bad_line(Keyword?, Problem)

pub fn Block.keyword(self) -> Keyword? {
  match self {
    :good(statement) => statement.keyword
    :no_keyword(_) => none
    :bad_line(keyword, _) => keyword
  }
}

pub fn Block.statement(self) -> read Statement {
  match self {
    :good(statement) => statement
    :no_keyword(line) => fail Problem {
      line,
      message: `expected "event", "rule", "hold", "field", "scope" or "fiscal year ends". To continue a rule, indent the line`,
    }
    :bad_line(_, problem) => fail problem
  }
}

// `content` is its first line.
fn Block.new(content: Str, line: Int) -> Block {
  (before_colon, rest) = content.cut(':')
  heading = before_colon.trim()
  keyword = Keyword.from_name(heading.cut(' ').0.lower_ascii()) else return :no_keyword(line)
  body = Words.new(rest else "", line)
  :good(Statement { line, keyword, heading, has_colon: rest is not none, body })
}

// A block keeps its first mistake. But a bad line may be why it has no keyword, as in "hold#2".
fn Block.refuse_line(edit self, line: Int, message: Str) {
  if self is :good(_) or self == :no_keyword(line) {
    self = :bad_line(@keyword(), Problem { line, message })
  }
}

const number_sign_message = `a name can't contain "#". Put spaces around a comment's "#"`

// A comment at the left margin may have been the first line of another statement, whose other lines
// mustn't join the one above.
const stray_line_message = "this line would continue a statement past a comment at the left margin. Indent the comment, or comment this line out too"

// What a line's first "#" is. One that touches a word may mean "number", so it starts no comment.
type NumberSign = absent | margin_comment | comment | touches_word

// Gives the line without any comment, and what its "#" is.
fn cut_comment(line: Str) -> (Str, NumberSign) {
  (code, some(comment)) = line.cut('#') else return (line, :absent)
  before = code.chars.last() else return (code, :margin_comment)
  is_spaced = before.is_space() and (comment.chars.first() is not some(after) or after.is_space())
  if is_spaced { (code, :comment) } else { (line, :touches_word) }
}

pub fn split(source: Str) -> List<Block> {
  var blocks = List<Block>(), is_past_margin_comment = false
  for (line, whole_line) in numbered_lines(source) {
    (code, sign) = cut_comment(whole_line)
    if sign == :margin_comment { is_past_margin_comment = true }
    content = names.tidy(code)
    if content.is_empty() { continue }

    continues = code.chars.first() is some(first) and (first.is_space() or first == ')')
    if not continues or blocks.is_empty() {
      blocks.push(Block.new(content, line))
      is_past_margin_comment = false
    } else if edit blocks[blocks.size - 1] is :good(statement) {
      statement.body.add_line(content, line)
    }

    edit block = blocks[blocks.size - 1]
    if sign == :touches_word { block.refuse_line(line, number_sign_message) }
    if is_past_margin_comment { block.refuse_line(line, stray_line_message) }
  }

  blocks
}

pub fn Words.new(text: Str, line: Int) -> Words {
  var words = Words { last_line: line }
  words.add_line(text, line)
  words
}

fn Words.add_line(edit self, text: Str, line: Int) {
  for run in text.words() {
    spaced = run.replace("(", " ( ").replace(")", " ) ").replace(",", " , ")
    for index, word in spaced.words().list() {
      @tokens.push(Token { text: word, line, is_joined: index > 0 })
    }
  }

  @last_line = line
}

pub spec fn without_full_stop(tokens: [Token]) -> [Token] {
  last = tokens.last() else return tokens
  before = tokens[..tokens.size - 1]
  if last.text == "." or last.text.is_empty() { return before }
  before + [Token { ..last, text: last.text.trim_suffix(".") }]
}

pub fn Words.drop_full_stop(edit self) {
  claim @tokens == without_full_stop(old @tokens) and @at == old @at

  last = @tokens.pop() else return
  text = last.text.trim_suffix(".")
  if not text.is_empty() { @tokens.push(Token { ..last, text }) }
}

pub spec fn has_word(tokens: [Token], at: Int, word: Str) -> Bool {
  tokens.get(at) is some(token) and token.text.equals_no_case_ascii(word)
}

pub fn Words.is_at_end(self) -> Bool { @at >= @tokens.size }

// The line of the next word.
pub fn Words.line(self) -> Int { @tokens.get(@at)?.line else @last_line }

pub fn Words.is_next(self, word: Str) -> Bool {
  @tokens.get(@at) is some(token) and token.text.equals_no_case_ascii(word)
}

pub fn Words.next(edit self) -> Text? {
  token = try @tokens.get(@at)
  @at += 1
  token.text
}

pub fn Words.eat(edit self, word: Str) -> Bool {
  if not @is_next(word) { return false }
  @at += 1
  true
}

// Reads each word of the phrase, or fails at the first that's missing.
pub fn Words.expect_phrase(edit self, phrase: Str) {
  spec wanted = phrase.word_list()
  claim @tokens == old @tokens and @at >= old @at
  claim if succeeds {
    @at == old @at + wanted.size and every i, word in wanted {
      @tokens.get(old @at + i) is some(token) and token.text.equals_no_case_ascii(word)
    }
  }

  for word in phrase.words() {
    if not @eat(word) { fail @expected("\"{phrase}\"") }
  }
}

// The tokens in from..to, with the spaces that they were written with.
pub fn written(tokens: [Token], from: Size, to: Size) -> Text {
  spaced = tokens[from..to].map(token => if token.is_joined { token.text } else { " {token.text}" })
  spaced.join("").trim()
}

pub fn Words.read_written(edit self, count: Size) -> Text {
  @at += count
  written(@tokens, @at - count, @at)
}

pub fn Words.read_date(edit self) -> calendar.Day {
  not_a_date = @expected("a date such as 2026-09-30")
  too_old = @expected("a date from {calendar.earliest_date} on")
  date = time.Date.parse(@next() else "") else fail not_a_date
  if not calendar.is_believable(date) { fail too_old }
  date.day_number()
}

// What's between the quotes, where a quote that's part of the name is written twice.
fn unquoted(text: Str) -> Text? {
  inside = try (try text.strip_prefix("\"")).strip_suffix("\"")
  inside.trim().replace("\"\"", "\"")
}

// A name that was in quotes, and the line that it starts on.
pub data Quoted { text: Text, line: Int }

spec fn quotes(tokens: [Token], name: Text, from: Int, to: Int) -> Bool {
  0 <= from < to <= tokens.size and unquoted(written(tokens, from, to)) == name
}

// Whether the tokens in from..to are the names in quotes, with the separator between each two.
pub spec fn lists(tokens: [Token], listed: [Quoted], separator: Str, from: Int, to: Int) -> Bool {
  last = listed.last() else return false
  if listed.size == 1 { return quotes(tokens, last.text, from, to) }
  any middle in from..to {
    lists(tokens, listed[..listed.size - 1], separator, from, middle)
      and has_word(tokens, middle, separator)
      and quotes(tokens, last.text, middle + 1, to)
  }
}

// Reads one or more names in quotes. `what` is what to call one in an error.
pub fn Words.read_list(edit self, separator: Str, what: Str) -> List<Quoted> {
  claim @tokens == old @tokens
  claim if succeeds {
    old @at < @at <= @tokens.size and lists(@tokens, result, separator, old @at, @at)
  }

  var listed: List<Quoted> = [@read_quoted(what)]
  while @eat(separator) {
    invariant @tokens == old @tokens and old @at < @at <= @tokens.size

    // The names so far account for all the words so far.
    invariant lists(@tokens, listed, separator, old @at, @at)

    listed.push(@read_quoted(what))
  }

  listed
}

fn Words.read_quoted(edit self, what: Str) -> Quoted {
  claim @tokens == old @tokens
  claim if succeeds { quotes(@tokens, result.text, old @at, @at) }

  start = @at
  if @tokens.get(start) is not some(first) or not first.text.starts_with("\"") {
    fail @expected("{what} in quotes")
  }

  line = @line()
  var is_open = false
  while @next() is some(word) {
    if word.count("\"") % 2 == 1 { is_open = not is_open }
    if is_open { continue }

    text = written(@tokens, start, @at)
    name = unquoted(text)
      else fail Problem { line, message: "expected {what} in quotes, but found {text}" }

    return Quoted { text: name, line }
  }

  fail Problem { line, message: `a quote isn't closed. Even in quotes, "#" starts a comment` }
}

pub fn Words.expect_end(self) {
  if not @is_at_end() { fail @expected("the end of the statement") }
}

pub fn Words.expected(self, what: Str) -> Problem {
  found = if @tokens.get(@at) is some(token) {
    "found \"{token.text}\""
  } else {
    "the statement ends here"
  }

  Problem { line: @line(), message: "expected {what}, but {found}" }
}
