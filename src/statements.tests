import unicode

// Shows each statement as "line heading: word@line ...".
fn outline(source: Str) -> List<Text> {
  split(source).map(block => {
    statement = block.statement()
    words = statement.body.tokens.map(token => " {token.text}@{token.line}").join("")
    "{statement.line} {statement.heading}:{words}"
  })
}

test "a statement goes on over indented lines, past indented comments and blank lines" {
  lines: List<Text> = [
    "event  audit # why",
    "rule Tax, state: keep (a,",
    "",
    " # note",
    "\tb",
    ")",
    "hold",
  ]
  source = each("", "\u{feff}")
    + lines.join(each("\n", "\r\n", "\r", "\u{b}", "\u{85}", "\u{2028}", "\u{2029}"))
  expect outline(source)
    == ["1 event audit:", "2 rule Tax, state: keep@2 (@2 a@2 ,@2 b@5 )@6", "7 hold:"]
}

test "a missing word is reported on the line where it should be" {
  var body = copy split("rule a:\n  KEEP\n  til\n")[0].statement().body
  expect body.expect_phrase("keep until") fails Problem {
    line: 3,
    message: `expected "keep until", but found "til"`,
    unknown: none,
  }

  expect body.next() == "til"
  expect body.expected("more")
    == Problem { line: 3, message: "expected more, but the statement ends here" }
}

test "a comment doesn't swallow the branch after a page break" {
  expect outline("rule r: later of a, b # note\u{c}  and c\nhold")
    == ["1 rule r: later@1 of@1 a@1 ,@1 b@1 and@1 c@1", "2 hold:"]
}

test "a comment ends at any white space but a tab or a space" {
  for code in 0..=0xffff {
    character = Char.of(u32(code)) else continue
    if not character.is_space() { continue }

    stays_on_line = character == '\t' or unicode.category(character) == :space_separator
    expect split("# note{character}hold").is_empty() == stays_on_line
  }
}
