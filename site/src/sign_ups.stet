// Reads a list of volunteers, as it's typed or pasted from a spreadsheet.
import text_search
import unicode
import ./plan { Plan, Volunteer, tidy }

// Each line has a name, and perhaps a phone number after it.
pub fn read(list: Str) -> List<Volunteer> {
  list.lines().map(line => read_line(line)).filter(it => it.name != "")
}

// A spreadsheet's row often has an email address too, or more after the phone, such as an age. A
// slip has no use for those.
fn read_line(line: Str) -> Volunteer {
  var name = ""
  for column in unicode.split_where(line, c => c is ',' | ';' | '\t') {
    text = unicode.words(column).filter(word => not word.has('@')).join(" ")
    phone_at = find_phone(text) else text.size
    if has_letter(text[..phone_at]) { name.add(" {text[..phone_at]}") }
    if phone_at < text.size {
      return Volunteer { name: tidy(name), phone: text[phone_at..] }
    }
  }

  Volunteer { name: tidy(name) }
}

// A phone has four digits before any letter, which a number or a bracket in a name doesn't.
fn find_phone(text: Str) -> Int? {
  for at, byte in text.bytes {
    if byte is not '0'..='9' | '+' | '(' { continue }
    if before_letters(text[at..]).bytes.count(it => it.is_digit()) >= 4 { return at }
  }

  none
}

fn has_letter(text: Str) -> Bool { before_letters(text) != text }

fn before_letters(text: Str) -> Str {
  unicode.split_prefix_where(text, c => not unicode.is_letter(c)).0
}

pub fn is_listed(plan: Plan, name: Str) -> Bool {
  plan.volunteers.any((_, it) => text_search.equals_no_case(tidy(it.name), tidy(name)))
}
