fn count(a: Str, b: Str, most: Int = 9) -> Int? {
  var pattern = Pattern.new(Word.new(a))
  pattern.edits_to(Word.new(b), most)
}

expect count("kitten", "sitting") == 3
expect count("audit", "adutt") == 2
expect count("", "ab") == 2
expect count("kitten", "sitting", most: 3) == 3
expect count("kitten", "sitting", most: 2) is none

test "a swap is one edit, even across two blocks" {
  (before, after) = ("x".repeat(each(60..=66)), "x".repeat(70))
  expect count("p{before}ab{after}", "q{before}ba{after}") == 2
}

test "a full tally doesn't rule out a near name" {
  many = "a".repeat(each(253..=257))
  expect count(many, many + "a", most: 1) == 1
}
