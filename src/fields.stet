// A field is a column of the records file whose values are all declared.
import ./names { Names }
import ./problems { Problem }
import ./statements { Quoted, Words }

// Values are numbered from 0, so that a scope can look one up in a bit set.
pub data Field { name: Text, values: Names<Size> }

// What a record's cell lists for each field. A blank field is missing, or has no values.
pub type Values = Map<Text, List<Size>>

// Whether the words that are left, all of them, list just this field's values.
pub spec fn Field.is_declared_by(self, words: Words) -> Bool {
  opaque

  any listed: List<Quoted> {
    statements.lists(words.tokens, listed, ",", words.at, words.tokens.size)
      and are_numbered(listed, @values)
  }
}

// Whether each name means its own position, and no other name means anything.
spec fn are_numbered(listed: [Quoted], values: Names<Size>) -> Bool {
  (every number, value in listed { values.meaning(value.text) == number }) and every key: Text {
    values.at_key(key) is none or any value in listed { names.key(value.text) == key }
  }
}

// Reads the body of a field's statement: names in quotes, with a comma between each two.
pub fn read_field(name: Str, take words: Words) -> Field {
  claim if succeeds { result.name == name and result.is_declared_by(words) }

  var values = names.declaring<Size>(:value(name))
  listed = words.read_list(",", "a value")
  for number, value in listed {
    invariant are_numbered(listed[..number], values)

    if value.text.contains("\"") or value.text.contains(";") {
      fail Problem { line: value.line, message: "a value can't contain a quote or a semicolon" }
    }

    values.declare(value.text, value.line, number)
  }

  words.expect_end()
  Field { name, values }
}
