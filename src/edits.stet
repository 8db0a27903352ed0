// Counts the letters that have to be added, dropped, changed, or swapped with a neighbor, to turn
// one name into each of many others.
//
// Picture the usual table of edits, with a row for each letter of the pattern and a column for each
// of the other name. Neighboring counts differ by at most one, so a column is kept as bits that say
// where they do, and 64 rows are worked out at once. See Hyyrö, "A bit-vector algorithm for
// computing Levenshtein and Damerau edit distances" (2003).

// `tally` counts the letters in 64 groups, up to 255 in each. That's small enough to compare
// quickly, and can only make two words look nearer than they are.
pub type Word { pub readonly letters: List<Char>, tally: [u8; 64] }

pub fn Word.new(text: Str) -> Word {
  var tally: [u8; 64] = [0; 64]
  for letter in text.chars {
    edit count = tally[Int(letter) % 64]
    if count < 255 { count += 1 }
  }

  Word { letters: text.char_list(), tally }
}

// A lower bound, which rules out most names without a table. Each edit changes two tallies, or a
// tally and the size, by one at most.
fn fewest_edits(a: Word, b: Word) -> Int {
  var gaps = u32(0)
  for group in 0..64 {
    gaps += u32((i32(a.tally[group]) - i32(b.tally[group])).abs())
  }

  (Int(gaps) + (a.letters.size - b.letters.size).abs()) / 2
}

// 64 rows of a column. The defaults are the first column's.
type Block {
  rises: u64 = u64.max_value(),  // The count is one more than that above it.
  falls: u64 = 0,                // It's one less.
  level: u64 = 0,                // It equals the one before it on its diagonal.
  matches: u64 = 0,              // The row has the column's letter.
}

pub type Pattern {
  word: Word,
  masks: List<u64>,     // For each letter, the rows that have it, a block at a time.
  offsets: List<Size>,  // By code point, where its masks start. Those at 0 are for absent letters.
  column: List<Block>,  // This is kept only to save allocating one for each name.
}

pub fn Pattern.new(take word: Word) -> Pattern {
  blocks = word.letters.size.ceil_div(64)
  var masks = List.filled(blocks, u64(0)), offsets = List<Size>()
  for row, letter in word.letters {
    code = Int(letter)
    if code >= offsets.size { offsets.grow_to(code + 1, 0) }
    if offsets[code] == 0 {
      offsets[code] = masks.size
      masks.grow_by(blocks, 0)
    }

    masks[offsets[code] + row / 64] |= u64(1) << (row % 64)
  }

  Pattern { word, masks, offsets, column: List.filled(blocks, Block {}) }
}

// It's none if that takes more than `most` edits.
pub fn Pattern.edits_to(edit self, other: Word, most: Int) -> Int? {
  if fewest_edits(@word, other) > most { return none }

  // This follows the diagonal that ends in the table's last count, along which none ever falls.
  surplus = @word.letters.size - other.letters.size
  var edits = surplus.abs()
  for edit block in @column { block = Block {} }
  for at, letter in other.letters {
    @advance(letter)
    row = at + surplus
    if row >= 0 and ((@column[row / 64].level >> (row % 64)) & 1) == 0 { edits += 1 }
    if edits > most { break }
  }

  if edits <= most { edits } else { none }
}

// Moves to the next column. Each shift carries its top bit to the block below.
fn Pattern.advance(edit self, letter: Char) {
  offset = @offsets.get(Int(letter)) else 0
  var swap_carry = u64(0), gain_carry = u64(1), loss_carry = u64(0)
  for index in 0..@column.size {
    left = @column[index]
    matches = @masks[offset + index]
    half_swaps = ~left.level & matches
    swaps = ((half_swaps <<% 1) | swap_carry) & left.matches
    starts = matches | loss_carry
    level = (((starts & left.rises) +% left.rises) ^ left.rises) | starts | left.falls | swaps

    // Where a count is one more, or one less, than that to its left.
    gains = left.falls | ~(level | left.rises)
    losses = level & left.rises
    gains_above = (gains <<% 1) | gain_carry
    losses_above = (losses <<% 1) | loss_carry
    (swap_carry, gain_carry, loss_carry) = (half_swaps >> 63, gains >> 63, losses >> 63)

    rises = losses_above | ~(level | gains_above)
    @column[index] = Block { rises, falls: gains_above & level, level, matches }
  }
}
