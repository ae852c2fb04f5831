// Reads a list of volunteers, as it's typed or pasted from a spreadsheet.
import text_search
import ./plan { Plan, Volunteer, tidy }

// Each line has a name, and perhaps a phone number after it.
pub fn read(list: Str) -> List<Volunteer> {
  list.lines().map(line => read_line(line)).filter(it => it.name != "")
}

fn read_line(line: Str) -> Volunteer {
  // A spreadsheet's row often has an email address too, which a slip has no use for.
  text = line.replace(",", " ").words().list().filter(word => not word.has('@')).join(" ")
  phone_at = text.bytes.find_where(byte => byte is '0'..='9' | '+' | '(') else text.size
  if not is_phone(text[phone_at..]) { return Volunteer { name: text } }
  Volunteer { name: tidy(text[..phone_at]), phone: text[phone_at..] }
}

fn is_phone(text: Str) -> Bool { text.bytes.count(byte => byte.is_digit()) >= 4 }

pub fn is_listed(plan: Plan, name: Str) -> Bool {
  plan.volunteers.any((_, it) => text_search.equals_no_case(tidy(it.name), tidy(name)))
}

test "names come with or without a phone, and in one column or two" {
  expect read("Ann Lee, 0770 1\r\n\n Ben \nCat\tRoy\t+44 123\n,5555").map(it => (it.name, it.phone))
    == [("Ann Lee", "0770 1"), ("Ben", ""), ("Cat Roy", "+44 123")]
}

test "a phone needs no comma, and isn't confused with an email or a number in a name" {
  expect read("Zoë Lee (020) 7946\nBen, ben1984@example.com\nScout 2")
      .map(it => (it.name, it.phone))
    == [("Zoë Lee", "(020) 7946"), ("Ben", ""), ("Scout 2", "")]
}
