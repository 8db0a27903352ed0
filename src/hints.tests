import random

test "the hint is the nearest name, as it was declared" {
  policy = schedule.parse("event Contract ends\nevent audit")
  suggestions = Suggestions.new(candidates(:event, policy))
  expect suggestions.hint(each("contract edns", "contract_ends", "contracts end"))
    == `. Did you mean "Contract ends"?`
  expect suggestions.hint("merger") == ""
}

// The whole table of edits, where a swap of two neighbors counts as one.
fn plain_edits(a: [Char], b: [Char]) -> Int {
  var counts = List.filled_by(a.size + 1, i => List.filled_by(b.size + 1, j => Int(i + j)))
  for i in 1..=a.size {
    for j in 1..=b.size {
      changed = counts[i - 1][j - 1] + if a[i - 1] == b[j - 1] { 0 } else { 1 }
      counts[i][j] = min(min(counts[i - 1][j], counts[i][j - 1]) + 1, changed)
      if i > 1 and j > 1 and a[i - 1] == b[j - 2] and a[i - 2] == b[j - 1] {
        counts[i][j] = min(counts[i][j], counts[i - 2][j - 2] + 1)
      }
    }
  }

  counts[a.size][b.size]
}

// With few letters, ties and swaps are common.
const alphabet: List<Char> = ['a', 'b', 'é', '語']

fn with_slips(take letters: List<Char>, count: Int, edit rng: random.Rng) -> Text {
  for _ in 0..count {
    at = rng.below(letters.size)
    letter = alphabet[rng.below(alphabet.size)]
    match rng.below(4) {
      0 if at > 0 => letters.swap(at - 1, at)
      1 if letters.size > 1 => _ = letters.remove(at)
      2 => letters[at] = letter
      else => letters.insert(at + rng.below(2), letter)
    }
  }

  letters.map(letter => "{letter}").join("")
}

test "a hint is the first of the nearest names, if a third of the letters would mend it" (
  seed: u32,
) {
  var rng = random.new(seed)
  size = each(1, 3, 8, 20, 64, 128)
  stem = List.filled_by(size, _ => alphabet[rng.below(alphabet.size)])
  slips = each(1, 3, size / 2, size)
  typed = with_slips(stem, rng.below(3), edit rng)
  known = List.filled_by(4, _ => with_slips(stem, slips, edit rng))

  counts = known.map(name => plain_edits(typed.char_list(), name.char_list()))
  nearest = counts.find_min_by(count => count) else panic("there are names")
  is_near = counts[nearest] <= 1 or 3 * counts[nearest] <= typed.char_count()
  expect Suggestions.new(known).hint(typed)
    == if is_near { ". Did you mean \"{known[nearest]}\"?" } else { "" }
}
