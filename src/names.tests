import ./mistakes { refusal }

fn events() -> Names<Int> {
  var names = declaring<Int>(:event)
  names.declare("Contract ends", 1, 10)
  names.declare("audit", 2, 20)
  names
}

test "case and spacing don't matter" {
  expect events().find(each("contract ends", " CONTRACT \u{a0}\tends "), 9) == 10
}

type Piece = space | no_break_space | tab | line_break | letter | accented

test "tidying keeps the words apart, with one space between each two" (pieces: List<Piece>) {
  text = pieces.map(piece => Text([" ", "\u{a0}", "\t", "\n", "a", "É"][Int(piece)])).join("")
  expect tidy(text) == text.replace("\u{a0}", " ").words().list().join(" ")
}

test "names that differ in anything else are different" {
  expect key(each("contractends", "contract end", "contract-ends", "côntract ends"))
    != key("contract ends")
}

test "names that only look alike are different" {
  expect key(each("C\u{2013}101", "\u{421}-101")) != key("C-101")
}

test "invisible characters don't matter" {
  invisible = each("\u{200b}", "\u{feff}", "\u{ad}", "\u{200e}")
  expect events().find("{invisible} con{invisible}tract ends", 9) == 10
}

test "a character makes a different name just if it can be seen" {
  set_time_limit(120s)
  for code in 0..=0x10ffff {
    character = Char.of(u32(code)) else continue
    if unicode.category(character) is :unassigned | :private_use { continue }

    is_seen = unicode.is_printable(character)
      and not character.is_space()
      and not unicode.is_default_ignorable(character)
    expect (key("1{character}") != key("1")) == is_seen

    var names = declaring<Int>(:record)
    if is_seen {
      expect names.declare("{character}", 1, 0) succeeds
    } else {
      expect names.declare("{character}", 1, 0) fails Problem { line: 1, .. }
    }
  }
}

test "a misspelling is refused" {
  typo = each("contract edns", "contract_ends", "contracts end", "adiut", "merger")
  expect refusal(() => events().find(typo, 9)) == "9: unknown event \"{typo}\""
}

test "a name can't be blank or declared twice" {
  var names = events()
  expect names.declare("AUDIT", 5, 0) fails Problem {
    line: 5,
    message: `the event "AUDIT" is already on line 2`,
    unknown: none,
  }

  expect names.declare("", 5, 0) fails Problem {
    line: 5,
    message: "the event needs a name",
    unknown: none,
  }
}
