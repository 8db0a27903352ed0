// What ends a line, in a schedule and in a cell of the records file.
import unicode

const form_feed = '\u{c}'
const byte_order_mark = "\u{feff}"

// An editor may show any of these as a line's end, so a comment or a name mustn't run past one.
pub fn is_line_break(character: Char) -> Bool {
  character is '\n'..='\r' | '\u{85}' | '\u{2028}' | '\u{2029}'
}

pub fn has_line_break(text: Str) -> Bool { text.chars.any(is_line_break) }

// Gives each line with the number that an editor shows for it. Editors don't count a form feed.
pub fn numbered_lines(source: Str) -> List<(Int, Str)> {
  // A tool that adds a mark may not notice that the file has one already.
  text = source.trim_prefix(byte_order_mark).trim_prefix(byte_order_mark)
  var lines = List<(Int, Str)>(), number = 1, start = 0
  for (at, character) in unicode.char_indices(text) {
    if not is_line_break(character) or at < start { continue }
    lines.push((number, text[start..at]))
    if character != form_feed { number += 1 }
    start = at + if text[at..].starts_with("\r\n") { 2 } else { character.utf8_size() }
  }

  lines.push((number, text[start..]))
  lines
}
