import random
import ./mistakes { refusal }

fn events() -> Names<Int> {
  var names = declaring<Int>("event")
  names.declare("Contract ends", 1, 10)
  names.declare("audit", 2, 20)
  names
}

test "case and spacing don't matter" {
  expect events().find(each("contract ends", " CONTRACT \u{a0}\tends "), 9) == 10
}

type Piece = space | no_break_space | tab | line_break | letter | accented

test "tidying keeps the words apart, with one space between each two" (pieces: List<Piece>) {
  text = pieces.map(piece => Text([" ", "\u{a0}", "\t", "\n", "a", "É"][Int(piece)])).join("")
  expect tidy(text) == text.replace("\u{a0}", " ").words().list().join(" ")
}

test "names that differ in anything else are different" {
  expect key(each("contractends", "contract end", "contract-ends", "côntract ends"))
    != key("contract ends")
}

test "names that only look alike are different" {
  expect key(each("C\u{2013}101", "\u{421}-101")) != key("C-101")
}

test "invisible characters don't matter" {
  invisible = each("\u{200b}", "\u{feff}", "\u{ad}", "\u{200e}")
  expect events().find("{invisible} con{invisible}tract ends", 9) == 10
}

test "a character makes a different name just if it can be seen" {
  set_time_limit(120s)
  for code in 0..=0x10ffff {
    character = Char.of(u32(code)) else continue
    if unicode.category(character) is :unassigned | :private_use { continue }

    is_seen = unicode.is_printable(character)
      and not character.is_space()
      and not unicode.is_default_ignorable(character)
    expect (key("1{character}") != key("1")) == is_seen

    var names = declaring<Int>("record")
    if is_seen {
      expect names.declare("{character}", 1, 0) succeeds
    } else {
      expect names.declare("{character}", 1, 0) fails Problem { line: 1, .. }
    }
  }
}

test "a misspelling is refused" {
  typo = each("contract edns", "contract_ends", "contracts end", "adiut", "merger")
  expect refusal(() => events().find(typo, 9)) == "9: unknown event \"{typo}\""
}

test "the hint is the nearest name, as it was declared" {
  suggestions = Suggestions.new(events().spellings())
  expect suggestions.hint(each("contract edns", "contract_ends", "contracts end"))
    == `. Did you mean "Contract ends"?`
  expect suggestions.hint("merger") == ""
}

test "a name can't be blank or declared twice" {
  var names = events()
  expect names.declare("AUDIT", 5, 0) fails Problem {
    line: 5,
    message: `the event "AUDIT" is already on line 2`,
    unknown: none,
  }

  expect names.declare("", 5, 0) fails Problem {
    line: 5,
    message: "the event needs a name",
    unknown: none,
  }
}

// The whole table of edits, where a swap of two neighbors counts as one.
fn plain_edits(a: [Char], b: [Char]) -> Int {
  var counts = List.filled_by(a.size + 1, i => List.filled_by(b.size + 1, j => Int(i + j)))
  for i in 1..=a.size {
    for j in 1..=b.size {
      changed = counts[i - 1][j - 1] + if a[i - 1] == b[j - 1] { 0 } else { 1 }
      counts[i][j] = min(min(counts[i - 1][j], counts[i][j - 1]) + 1, changed)
      if i > 1 and j > 1 and a[i - 1] == b[j - 2] and a[i - 2] == b[j - 1] {
        counts[i][j] = min(counts[i][j], counts[i - 2][j - 2] + 1)
      }
    }
  }

  counts[a.size][b.size]
}

// With few letters, ties and swaps are common.
const alphabet: List<Char> = ['a', 'b', 'é', '語']

fn with_slips(take letters: List<Char>, count: Int, edit rng: random.Rng) -> Text {
  for _ in 0..count {
    at = rng.below(letters.size)
    letter = alphabet[rng.below(alphabet.size)]
    match rng.below(4) {
      0 if at > 0 => letters.swap(at - 1, at)
      1 if letters.size > 1 => _ = letters.remove(at)
      2 => letters[at] = letter
      else => letters.insert(at + rng.below(2), letter)
    }
  }

  letters.map(letter => "{letter}").join("")
}

test "a hint is the first of the nearest names, if a third of the letters would mend it" (
  seed: u32,
) {
  var rng = random.new(seed)
  size = each(1, 3, 8, 20, 64, 128)
  stem = List.filled_by(size, _ => alphabet[rng.below(alphabet.size)])
  slips = each(1, 3, size / 2, size)
  typed = with_slips(stem, rng.below(3), edit rng)
  known = List.filled_by(4, _ => with_slips(stem, slips, edit rng))

  counts = known.map(name => plain_edits(typed.char_list(), name.char_list()))
  nearest = counts.find_min_by(count => count) else panic("there are names")
  is_near = counts[nearest] <= 1 or 3 * counts[nearest] <= typed.char_count()
  expect Suggestions.new(known).hint(typed)
    == if is_near { ". Did you mean \"{known[nearest]}\"?" } else { "" }
}
