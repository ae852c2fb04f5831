fn read(list: Str) -> List<Volunteer> {
  var plan = Plan()
  _ = add_all(edit plan, list)
  plan.volunteers.values()
}

test "names come with or without a phone, and in one column or two" {
  expect read("Ann Lee, 0770 1\r\n\n Ben \nCat\tRoy\t+44 123\n,5555").map(it => (it.name, it.phone))
    == [("Ann Lee", "0770 1"), ("Ben", ""), ("Cat Roy", "+44 123")]
}

test "a phone needs no comma, and isn't confused with an email or a number in a name" {
  expect read("Zoë Lee (020) 7946\nBen, ben1984@example.com\nScout 2")
      .map(it => (it.name, it.phone))
    == [("Zoë Lee", "(020) 7946"), ("Ben", ""), ("Scout 2", "")]
}

test "a digit or a bracket in a name doesn't start the phone" {
  expect read("1st Aider Jo, 0770 1\nRobert (Bob) Smith, 0770 2\nScout 2\t0770 3")
      .map(it => (it.name, it.phone))
    == [("1st Aider Jo", "0770 1"), ("Robert (Bob) Smith", "0770 2"), ("Scout 2", "0770 3")]
}

test "a spreadsheet's later columns aren't part of the phone" {
  expect read("Eve Low\t07700 900131\t42\tdiabetic")
    == [Volunteer { name: "Eve Low", phone: "07700 900131" }]
}

table Word | text: Str {
  plain    | "Ann"
  accented | "Zoë"
  joined   | "O'Neil-Roy"
  nickname | "(Bob)"
  cyrillic | "(Ваня)"
  ordinal  | "2nd"
  numbered | "Scout 12"
  couple   | "+ Jo"
}

test "any row reads back as the name and phone that it was made from" (
  first: Word,
  others: List<Word>,
) {
  name = ([first] + others).map(it => it.text).join(" ")
  for phone in ["07700 900123", "+44 (0)20 7946–0001", "(020) 7946.0001 ext 4"] {
    for between in [", ", "\t", ";"] {
      for row in [[name, phone, ""], [name, "a1984@example.com", phone], [name, phone, "42"]] {
        expect read(row.join(between)) == [Volunteer { name, phone }]
        for at in 1..=row.size {
          with_another = row[..at] + ["10234"] + row[at..]
          expect read(with_another.join(between))[0].phone.contains(phone)
        }
      }
    }
  }
}

test "a list that's pasted again leaves over only what's new in it" {
  var plan = Plan()
  _ = add_all(edit plan, "Ann, 0770 1\nBen, 0770 2\nCat, 0770 3")
  expect add_all(edit plan, "ann, 0770 1\n\nBen\nCat, 0770 1\nDev")
    == Outcome { added: 1, repeats: ["ann", "Ben", "Cat"], unused: ["Cat, 0770 1"] }
}

test "where several columns could be the phone, none is lost" {
  expect read("Ann\t10234\t07700 900123\t42\t020 7946 0001")
    == [Volunteer { name: "Ann", phone: "10234, 07700 900123, 020 7946 0001" }]
}
