// Reads a list of volunteers, as it's typed or pasted from a spreadsheet.
import unicode
import ./pasted_rows
import ./plan { Plan, Volunteer, tidy }

// `repeats` are names that the plan already had. `unused` are the lines that would otherwise be
// lost, as they have no name, or a phone that the plan doesn't have for that name.
pub data Outcome { added: Int = 0, repeats: List<Text> = [], unused: List<Text> = [] }

pub fn add_all(edit plan: Plan, list: Str) -> Outcome {
  var outcome = Outcome {}
  for row in pasted_rows.read(list) {
    person = read_row(row.columns)
    if person.name == "" {
      outcome.unused.push(row.text)
    } else if is_listed(plan, person.name) {
      outcome.repeats.push(person.name)
      if has_new_phone(plan, person) { outcome.unused.push(row.text) }
    } else {
      plan.add_volunteer(person)
      outcome.added += 1
    }
  }

  outcome
}

fn has_new_phone(plan: Plan, person: Volunteer) -> Bool {
  person.phone != "" and not plan.volunteers.any((_, it) => {
    is_same_name(it.name, person.name) and tidy(it.phone) == person.phone
  })
}

// A line has a name, and perhaps a phone after it. A spreadsheet's row often has an email address
// too, or notes after the phone, which a slip has no use for. Every long number is kept, since any
// of them may be the phone.
fn read_row(columns: [Text]) -> Volunteer {
  var name = "", phones = List<Text>()
  for column in columns {
    text = unicode.words(column).filter(word => not word.has('@')).join(" ")
    phone_at = find_phone(text) else text.size
    if phones.is_empty() and has_letter(text[..phone_at]) { name.add(" {text[..phone_at]}") }
    if phone_at < text.size { phones.push(text[phone_at..]) }
  }

  Volunteer { name: tidy(name), phone: phones.join(", ") }
}

// A phone has four digits before any letter, which a number or a bracket in a name doesn't.
fn find_phone(text: Str) -> Int? {
  for at, byte in text.bytes {
    if byte is not '0'..='9' | '+' | '(' { continue }
    if before_letters(text[at..]).bytes.count(it => it.is_digit()) >= 4 { return at }
  }

  none
}

fn has_letter(text: Str) -> Bool { before_letters(text) != text }

fn before_letters(text: Str) -> Str {
  unicode.split_prefix_where(text, c => not unicode.is_letter(c)).0
}

pub fn is_listed(plan: Plan, name: Str) -> Bool {
  plan.volunteers.any((_, it) => is_same_name(it.name, name))
}

fn is_same_name(one: Str, other: Str) -> Bool {
  unicode.name_key(tidy(one)) == unicode.name_key(tidy(other))
}
