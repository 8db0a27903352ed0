// The command on names that are misspelled, or are given to two records.
import server/scenarios
import ../main { boxes, expect_mistake }
import ../office { Office }

test "a misspelled event points to its own line of a rule" with scenarios {
  source = """
    event closed
    event audit
    rule Files: keep until the later of
      7 years after closed and
      2 years after the adit
    """
  listed = "record,rule,closed\nA,Files,2010\n"
  expect_mistake(source, listed, `rules:5: unknown event "adit". Did you mean "audit"?`)
}

const departments = boxes + "field department: \"Sales\", \"Legal\"\n"

test "the hint for a title can be a field" with scenarios {
  listed = "record,rule,created,deparment\nA,Files,2010,Sales\n"
  error = `records:1: unknown event or field "deparment". Did you mean "department"?`
  expect_mistake(departments, listed, error)
}

test "the hint for a scope's field can be the word rule" with scenarios {
  source = departments + "hold Tax\nscope Tax: rules is \"Files\"\n"
  listed = "record,rule,created,holds\nA,Files,2010,\n"
  expect_mistake(source, listed, `rules:5: unknown field "rules". Did you mean "rule"?`)
}

test "case and spacing don't give a held record a second row" with scenarios {
  listed = "record,rule,created,holds\nBox 1,Files,2010,Tax\n,,,\nBOX  1,Files,2010,\n"
  error = `records:4: the record "BOX 1" is already on line 2`
  expect_mistake(departments + "hold Tax\n", listed, error)
}

test "a mistake in a scope or a cell is never a smaller hold" with scenarios {
  source = """
    event created
    field department: "Sales", "Legal"
    rule Files: keep until 5 years after created
    hold Smith v. Acme
    scope Smith v. Acme:
    """
  listed = "record,rule,created,department,holds\nE-1,Files,2010-03-01,Sales,\n"
  misspelling = `unknown department value "Slaes". Did you mean "Sales"?`
  (body, row, error) = each(
    (
      "\n  created from 2005-01-01\n  and department is \"Legal\" or \"Slaes\"",
      "",
      "rules:7: {misspelling}",
    ),
    (` department is "Sales"`, "E-2,Files,2010-03-01,Legal; Slaes,\n", "records:3: {misspelling}"),
    (
      " department is \"Sales\"\n  and department is \"Legal\"",
      "",
      `rules:6: the scope already has a condition on "department"`,
    ),
    (" created from 2019-12-31 through 2005-01-01", "", "rules:5: the range ends before it starts"),
  )
  expect_mistake("{source}{body}\n", listed + row, error)
}

type Slip = added | dropped | changed | swapped

fn misspelled(name: Str, slip: Slip, position: u8) -> Text {
  at = Int(position) % (name.size - 1)
  (before, first, second, rest) =
    (name[..at], name[at..at + 1], name[at + 1..at + 2], name[at + 2..])
  match slip {
    :added => "{before}{first}z{second}{rest}"
    :dropped => "{before}{first}{rest}"
    :changed => "{before}z{second}{rest}"
    :swapped => "{before}{second}{first}{rest}"
  }
}

test "any misspelled name points to its line, and nothing is cleared" (
  office: Office,
  seed: u32,
  is_in_rules: Bool,
  which: u16,
  slip: Slip,
  position: u8,
) with scenarios {
  var files = office.files(seed)
  file_name = if is_in_rules or office.records.is_empty() { "rules" } else { "records" }
  edit draft = if file_name == "rules" { files.rules } else { files.records }
  mention = draft.mentions[Int(which) % draft.mentions.size]
  typo = misspelled(mention.name, slip, position)
  draft.rewrite(mention, typo)

  message = "unknown {mention.kind} \"{typo}\". Did you mean \"{mention.name}\"?"
  error = "{file_name}:{mention.line}: {message}"
  expect_mistake(files.rules.contents(), files.records.contents(), error)
}
