// Reads a list of volunteers, as it's typed or pasted from a spreadsheet.
import unicode
import ./pasted_rows
import ./phones
import ./plan { Plan, Volunteer, tidy }

// `repeats` are names that the plan already had. `unused` are the lines that would otherwise be
// lost, as they have no name, or a phone that the plan doesn't have for that name.
pub data Outcome { added: Int = 0, repeats: List<Text> = [], unused: List<Text> = [] }

pub fn add_all(edit plan: Plan, list: Str) -> Outcome {
  var outcome = Outcome {}
  for row in pasted_rows.read(list) {
    person = read_row(row.columns)
    if person.name == "" {
      outcome.unused.push(row.text)
    } else if is_listed(plan, person.name) {
      outcome.repeats.push(person.name)
      if has_new_phone(plan, person) { outcome.unused.push(row.text) }
    } else {
      plan.add_volunteer(person)
      outcome.added += 1
    }
  }

  outcome
}

fn has_new_phone(plan: Plan, person: Volunteer) -> Bool {
  person.phone != "" and not plan.volunteers.any((_, it) => {
    is_same_name(it.name, person.name) and tidy(it.phone) == person.phone
  })
}

// A row has a name, and perhaps phones after it. Anything else may be private, and is left out.
fn read_row(columns: [Text]) -> Volunteer {
  Volunteer { name: name_in(columns), phone: columns.flat_map(phones.find_all).join(", ") }
}

fn name_in(columns: [Text]) -> Text {
  var name = ""
  for column in columns {
    text = without_emails(column)
    start = before_long_number(text)
    if has_letter(start) { name.add(" {start}") }
    if start != text { break }
  }

  tidy(name)
}

fn without_emails(column: Str) -> Text {
  unicode.words(column).filter(word => not phones.is_email(word)).join(" ")
}

// A long number has four digits before any letter, which a number or a bracket in a name doesn't.
fn before_long_number(text: Str) -> Str {
  for (at, c) in unicode.char_indices(text) {
    if not phones.can_start_number(c) { continue }
    if phones.digit_count(before_letters(text[at..])) >= 4 { return text[..at] }
  }

  text
}

fn has_letter(text: Str) -> Bool { before_letters(text) != text }

fn before_letters(text: Str) -> Str {
  unicode.split_prefix_where(text, c => not unicode.is_letter(c)).0
}

pub fn is_listed(plan: Plan, name: Str) -> Bool {
  plan.volunteers.any((_, it) => is_same_name(it.name, name))
}

fn is_same_name(one: Str, other: Str) -> Bool {
  unicode.name_key(tidy(one)) == unicode.name_key(tidy(other))
}
