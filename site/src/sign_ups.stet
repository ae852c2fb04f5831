// Reads a list of volunteers, as it's typed or pasted from a spreadsheet.
import unicode
import ./pasted_rows
import ./pasted_text { digit_count, is_email, is_plus }
import ./phones
import ./plan { Plan, Volunteer }
import ./typed_text { tidy }

// `without_phone` counts some of those added. `repeats` are names that the plan already had.
// `unused` are the lines that would otherwise be lost, as they have no name, or a phone that the
// plan doesn't have for that name.
pub data Outcome {
  added: Int = 0,
  without_phone: Int = 0,
  repeats: List<Text> = [],
  unused: List<Text> = [],
}

pub fn add_all(edit plan: Plan, list: Str) -> Outcome {
  // Whatever is pasted, those who are already in the plan keep their names and phones.
  claim every who, person in old plan.volunteers { plan.volunteers.get(who) == person }

  var outcome = Outcome {}
  for row in pasted_rows.read(list) {
    person = read_row(row.columns)
    if person.name == "" {
      outcome.unused.push(row.text)
    } else if is_listed(plan, person.name) {
      outcome.repeats.push(person.name)
      if has_new_phone(plan, person) { outcome.unused.push(row.text) }
    } else {
      plan.add_volunteer(person)
      outcome.added += 1
      if person.phone == "" { outcome.without_phone += 1 }
    }
  }

  outcome
}

fn has_new_phone(plan: Plan, person: Volunteer) -> Bool {
  person.phone != "" and not plan.volunteers.any((_, it) => {
    is_same_name(it.name, person.name) and tidy(it.phone) == person.phone
  })
}

// A row has a name, and perhaps phones after it. Anything else may be private, and is left out.
// Row numbers and email addresses may come before the name.
fn read_row(columns: [Text]) -> Volunteer {
  phone = columns.flat_map(phones.find_all).join(", ")
  for i, column in columns {
    text = without_emails(column)
    if has_letter(text) or before_long_number(text) != text {
      return Volunteer { name: read_name(text, columns.get(i + 1) else ""), phone }
    }

    // This may be where the name is missing, and with no phone, what follows may be just a note.
    if column.is_blank() and phone == "" { break }
  }

  Volunteer { name: "", phone }
}

fn read_name(column: Str, next_column: Str) -> Text {
  name = before_long_number(column)
  if not has_letter(name) { return "" }
  is_single_word = name == column and not name.has(' ')
  full_name: Text = if is_single_word { "{name} {leading_words(next_column)}" } else { name }
  tidy(unicode.split_suffix_where(full_name, is_divider).0)
}

// What may stand between a name and its phone. The last are the direction marks that a contacts app
// starts a phone with. Those that end a direction belong to the name.
fn is_divider(c: Char) -> Bool {
  unicode.category(c) is :dash_punctuation | :math_symbol | :space_separator
    or c is ':' | '：' | ',' | ';' | '/' | '•'
    or c is '\u{200e}' | '\u{200f}' | '\u{202a}' | '\u{202d}' | '\u{2066}' | '\u{2068}'
}

fn leading_words(column: Str) -> Text {
  before_email = words_until(column, is_email)
  start = before_long_number(before_email)
  words_until(start, word => not has_letter(word) or digit_count(word) > 0)
}

fn words_until(text: Str, is_end: fn(Str) -> Bool) -> Text {
  words = unicode.words(text)
  words[..(words.find_where(is_end) else words.size)].join(" ")
}

fn without_emails(column: Str) -> Text {
  unicode.words(column).filter(word => not is_email(word)).join(" ")
}

// A long number has four digits before any letter, which a number or a bracket in a name doesn't.
fn before_long_number(text: Str) -> Str {
  for (at, c) in unicode.char_indices(text) {
    if not can_start_number(c) { continue }
    if digit_count(before_letters(text[at..])) >= 4 { return text[..at] }
  }

  text
}

fn can_start_number(c: Char) -> Bool {
  unicode.is_digit(c) or is_plus(c) or unicode.category(c) == :open_punctuation
}

fn has_letter(text: Str) -> Bool { before_letters(text) != text }

fn before_letters(text: Str) -> Str {
  unicode.split_prefix_where(text, c => not unicode.is_letter(c)).0
}

pub fn is_listed(plan: Plan, name: Str) -> Bool {
  plan.volunteers.any((_, it) => is_same_name(it.name, name))
}

fn is_same_name(one: Str, other: Str) -> Bool {
  unicode.name_key(tidy(one)) == unicode.name_key(tidy(other))
}
