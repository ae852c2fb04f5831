// Reads a list of volunteers, as it's typed or pasted from a spreadsheet.
import unicode
import ./pasted_names
import ./pasted_rows
import ./phones
import ./plan { Plan, Volunteer }
import ./typed_text { tidy }

// `without_phone` counts some of those added. `repeats` are names that the plan already had.
// `unused` are the lines that would otherwise be lost, as they have no name, or a phone that the
// plan doesn't have for that name.
pub data Outcome {
  added: Int = 0,
  without_phone: Int = 0,
  repeats: List<Text> = [],
  unused: List<Text> = [],
}

pub fn add_all(edit plan: Plan, list: Str) -> Outcome {
  // Whatever is pasted, those who are already in the plan keep their names and phones.
  claim every who, person in old plan.volunteers { plan.volunteers.get(who) == person }

  var outcome = Outcome {}
  for row in pasted_rows.read(list) {
    person = read_row(row.columns) else {
      outcome.unused.push(row.text)
      continue
    }

    if is_listed(plan, person.name) {
      outcome.repeats.push(person.name)
      if has_new_phone(plan, person) { outcome.unused.push(row.text) }
    } else {
      plan.add_volunteer(person)
      outcome.added += 1
      if person.phone == "" { outcome.without_phone += 1 }
    }
  }

  outcome
}

// A row has a name, and perhaps phones. Anything else may be private, and is left out.
fn read_row(columns: [Text]) -> Volunteer? {
  phone = columns.flat_map(phones.find_all).join(", ")
  Volunteer { name: try pasted_names.find(columns, phone != ""), phone }
}

fn has_new_phone(plan: Plan, person: Volunteer) -> Bool {
  person.phone != "" and not plan.volunteers.any((_, it) => {
    is_same_name(it.name, person.name) and tidy(it.phone) == person.phone
  })
}

pub fn is_listed(plan: Plan, name: Str) -> Bool {
  plan.volunteers.any((_, it) => is_same_name(it.name, name))
}

fn is_same_name(one: Str, other: Str) -> Bool {
  unicode.name_key(tidy(one)) == unicode.name_key(tidy(other))
}
