// Declared names, such as events and holds, which match whatever their case and spacing.
import unicode
import ./problems { Problem, UnknownName }

spec fn without_spaces(text: Str) -> [Char] {
  text.chars.remaining().filter(character => not character.is_space())
}

// Trims the text, and leaves one plain space between its words.
pub fn tidy(text: Str) -> Text {
  claim without_spaces(result) == without_spaces(text)

  var tidied = "", is_after_space = false
  for character in text.chars {
    invariant without_spaces(tidied) + without_spaces(_rest) == without_spaces(text)

    if not character.is_space() {
      if is_after_space and not tidied.is_empty() { tidied.push(' ') }
      tidied.push_char(character)
    }

    is_after_space = character.is_space()
  }

  tidied
}

pub fn is_invisible(character: Char) -> Bool {
  unicode.is_default_ignorable(character)
    or unicode.category(character) is :control | :format and not character.is_space()
}

// Names that differ only in what can't be seen are the same, or a record could have two rows.
pub fn key(name: Str) -> Text {
  if name.bytes.all(byte => byte is ' '..='~') { return unicode.name_key(tidy(name)) }

  var visible = ""
  for character in name.chars {
    if not is_invisible(character) { visible.push_char(character) }
  }

  unicode.name_key(tidy(visible))
}

// What a name stands for. A column's title is an `event_or_field`, once the schedule has a field.
pub type Kind = event | field | event_or_field | value(field: Text) | hold | rule | record

// What a message calls it.
fn Kind.noun(self) -> Text {
  match self {
    :event => "event"
    :field => "field"
    :event_or_field => "event or field"
    :value(field) => "{field} value"
    :hold => "hold"
    :rule => "rule"
    :record => "record"
  }
}

pub data Entry<T> { name: Text, line: Int, value: T }

// The declarations of one kind.
pub type Names<T> { pub readonly kind: Kind, by_key: Map<Text, Entry<T>> }

pub spec fn Names.at_key(self, wanted: Text) -> T? { @by_key.get(wanted)?.value }

// What the name was declared as, if it was.
pub spec fn Names.meaning(self, name: Str) -> T? { @at_key(key(name)) }

pub fn declaring<T>(take kind: Kind) -> Names<T> {
  claim every wanted: Text { result.at_key(wanted) is none }

  Names { kind, by_key: Map() }
}

pub fn Names.declare(edit self, name: Str, line: Int, take value: T) {
  // A name is declared once, and nothing that's declared later changes what it means.
  claim fails == (name.is_blank() or key(name).is_empty() or (old self).meaning(name) is not none)
  claim if fails problem { problem.line == line and identical(self, old self) }
  claim if succeeds { @meaning(name) is some(found) and identical(found, value) }
  claim every other: Text {
    other == key(name) or identical(@at_key(other), (old self).at_key(other))
  }

  new_key = key_to_declare(@kind, name, line)
  if @by_key.get(new_key) is some(first) { fail repeated(@kind, name, line, first.line) }

  @by_key[new_key] = Entry { name, line, value }
}

pub fn key_to_declare(kind: Kind, name: Str, line: Int) -> Text {
  new_key = key(name)
  if name.is_blank() or new_key.is_empty() {
    fail Problem { line, message: "the {kind.noun()} needs a name" }
  }

  new_key
}

pub fn repeated(kind: Kind, name: Str, line: Int, first_line: Int) -> Problem {
  Problem { line, message: "the {kind.noun()} \"{name}\" is already on line {first_line}" }
}

pub fn Names.is_empty(self) -> Bool {
  claim every wanted: Text { not result or @at_key(wanted) is none }

  @by_key.is_empty()
}

pub fn Names.size(self) -> Size { @by_key.size }

pub fn Names.has(self, name: Str) -> Bool { @by_key.has(key(name)) }

pub fn Names.get(self, name: Str) -> read T? {
  entry = try @by_key.get(key(name))
  entry.value
}

// In the order that they were declared.
pub fn Names.entries<T: Copy>(self) -> List<Entry<T>> { @by_key.values() }

// `line` is where the name is used. A near miss is only ever suggested, and never accepted.
pub fn Names.find(self, name: Str, line: Int) -> read T {
  claim if @meaning(name) is some(value) {
    succeeds and identical(result, value)
  } else {
    fails problem and problem.line == line
  }

  if @by_key.get(key(name)) is some(entry) { return entry.value }

  fail unknown(@kind, name, line)
}

pub fn unknown(take kind: Kind, name: Str, line: Int) -> Problem {
  Problem { line, message: "unknown {kind.noun()} \"{name}\"", unknown: UnknownName { kind, name } }
}

// In the order that they were declared, and spelled as they were.
pub fn Names.spellings(self) -> List<Text> { @by_key.map((_, entry) => entry.name) }
