// Reads a list of volunteers, as it's typed or pasted from a spreadsheet.
import text_search
import ./plan { Plan, Volunteer, tidy }

// Each line has a name, and perhaps a phone number after it.
pub fn read(list: Str) -> List<Volunteer> {
  list.lines().map(line => read_line(line)).filter(it => it.name != "")
}

fn read_line(line: Str) -> Volunteer {
  // A spreadsheet's row often has an email address too, which a slip has no use for.
  text = line.replace(",", " ").words().list().filter(word => not word.has('@')).join(" ")
  phone_at = text.bytes.find_where(byte => byte is '0'..='9' | '+' | '(') else text.size
  if not is_phone(text[phone_at..]) { return Volunteer { name: text } }
  Volunteer { name: tidy(text[..phone_at]), phone: text[phone_at..] }
}

fn is_phone(text: Str) -> Bool { text.bytes.count(byte => byte.is_digit()) >= 4 }

pub fn is_listed(plan: Plan, name: Str) -> Bool {
  plan.volunteers.any((_, it) => text_search.equals_no_case(tidy(it.name), tidy(name)))
}
