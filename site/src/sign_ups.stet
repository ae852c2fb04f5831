// Reads a list of volunteers, as it's typed or pasted from a spreadsheet.
import text_search
import ./plan { Plan, Volunteer, tidy }

// Each line has a name, and perhaps a phone number after a comma or a tab.
pub fn read(list: Str) -> List<Volunteer> {
  list.lines().map(line => read_line(line)).filter(it => it.name != "")
}

fn read_line(line: Str) -> Volunteer {
  cells = line.replace("\t", ",").split(',').list().map(cell => tidy(cell))
  phone_at = cells.find_last_where(cell => is_phone(cell)) else cells.size
  Volunteer { name: tidy(cells[..phone_at].join(" ")), phone: cells.get(phone_at) else "" }
}

fn is_phone(cell: Str) -> Bool { cell.bytes.count(byte => byte.is_digit()) >= 4 }

pub fn is_listed(plan: Plan, name: Str) -> Bool {
  plan.volunteers.any((_, it) => text_search.equals_no_case(tidy(it.name), tidy(name)))
}

test "names come with or without a phone, and in one column or two" {
  expect read("Ann Lee, 0770 1\r\n\n Ben \nCat\tRoy\t+44 123\n,5555").map(it => (it.name, it.phone))
    == [("Ann Lee", "0770 1"), ("Ben", ""), ("Cat Roy", "+44 123")]
}
