// A field is a column of the records file whose values are all declared.
import ./names { Names }
import ./problems { Problem }
import ./statements { Words }

// Each of `values` means its own name, as it was declared.
pub data Field { name: Text, values: Names<Text> }

// Reads the body of a field's statement: names in quotes, with a comma between each two.
pub fn read_field(name: Str, take words: Words) -> Field {
  var values = names.declaring<Text>("{name} value")
  loop {
    line = words.line()
    value = words.read_quoted("a value")
    if value.contains("\"") or value.contains(";") {
      fail Problem { line, message: "a value can't contain a quote or a semicolon" }
    }

    values.declare(value, line, value)
    if not words.eat(",") { break }
  }

  words.expect_end()
  Field { name, values }
}
