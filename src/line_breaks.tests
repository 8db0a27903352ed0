test "each line break starts the next line, and CR LF is one break" {
  gap = each("\n", "\r\n", "\r", "\u{b}", "\u{85}", "\u{2028}", "\u{2029}")
  expect numbered_lines("a{gap}{gap}é") == [(1, "a"), (2, ""), (3, "é")]
  expect numbered_lines("a\r\r\n\n\rb") == [(1, "a"), (2, ""), (3, ""), (4, ""), (5, "b")]
}

test "a form feed ends a line, but doesn't add to the line numbers" {
  expect numbered_lines("a\u{c}b\nc") == [(1, "a"), (1, "b"), (2, "c")]
}

test "a file can start with one byte order mark or two" {
  expect numbered_lines("\u{feff}".repeat(each(1, 2)) + "a") == [(1, "a")]
}
