fn read(list: Str) -> List<Volunteer> {
  var plan = Plan()
  _ = add_all(edit plan, list)
  plan.volunteers.values()
}

test "names come with or without a phone, and in one column or two" {
  expect read("Ann Lee, 0770 001\r\n\n Ben \nCat\tRoy\t+44 12345\n,5555")
      .map(it => (it.name, it.phone))
    == [("Ann Lee", "0770 001"), ("Ben", ""), ("Cat Roy", "+44 12345")]
}

test "a phone needs no comma, and isn't confused with an email or a number in a name" {
  expect read("Zoë Lee (020) 7946 0001\nBen, ben1984@example.com\nScout 2")
      .map(it => (it.name, it.phone))
    == [("Zoë Lee", "(020) 7946 0001"), ("Ben", ""), ("Scout 2", "")]
}

test "a digit or a bracket in a name doesn't start the phone" {
  expect read("1st Aider Jo, 0770 001\nRobert (Bob) Smith, 0770 002\nScout 2\t0770 003")
      .map(it => (it.name, it.phone))
    == [("1st Aider Jo", "0770 001"), ("Robert (Bob) Smith", "0770 002"), ("Scout 2", "0770 003")]
}

test "a spreadsheet's later columns aren't part of the phone" {
  expect read("Eve Low\t07700 900131\t42\tdiabetic")
    == [Volunteer { name: "Eve Low", phone: "07700 900131" }]
}

test "a single word takes the words that start the next column as its surname, and no more" {
  (row, name) = each(
    ("Cat\tde la Roy\tvegan", "Cat de la Roy"),
    ("Cat\tRoy 07700 900133 vegan", "Cat Roy"),
    ("Cat\tRoy cat@example.com vegan", "Cat Roy"),
    ("cat@example.com Cat\tRoy", "Cat Roy"),
    ("Cat\t12 High Street", "Cat"),
    ("Cat\tSW1A 1AA", "Cat"),
    ("Cat\t-\tvegan", "Cat"),
    ("Cat 07700 900133\tvegan", "Cat"),
    ("Cat Roy\tvegan", "Cat Roy"),
  )
  expect read(row).map(it => it.name) == [name]
}

test "a note doesn't stand in for a missing name" {
  row = each("\t\tepileptic", "12\t\tvegan", "\t07700 900123\tdiabetic", "03/05/1984\tasthma")
  var plan = Plan()
  expect add_all(edit plan, row) == Outcome { unused: [row] }
}

test "an empty column before a name and a phone is passed over" {
  expect read("\tAnn Lee\t555 0123\tvegan") == [Volunteer { name: "Ann Lee", phone: "555 0123" }]
}

table Word | text: Str {
  plain    | "Ann"
  accented | "Zoë"
  joined   | "O'Neil-Roy"
  nickname | "(Bob)"
  cyrillic | "(Ваня)"
  ordinal  | "2nd"
  numbered | "Scout 12"
  couple   | "+ Jo"
}

test "any row reads back as the name and phone that it was made from" (
  first: Word,
  others: List<Word>,
) {
  name = ([first] + others).map(it => it.text).join(" ")
  for phone in ["07700 900123", "+44 (0)20 7946–0001", "(020) 7946.0001 ext 4"] {
    for between in [", ", "\t", ";"] {
      for row in [[name, phone, ""], [name, "a1984@example.com", phone], [name, phone, "42"]] {
        expect read(row.join(between)) == [Volunteer { name, phone }]
        for at in 1..=row.size {
          with_another = row[..at] + ["10234"] + row[at..]
          expect read(with_another.join(between)) == [Volunteer { name, phone }]
        }
      }
    }
  }
}

test "a list that's pasted again leaves over only what's new in it" {
  var plan = Plan()
  _ = add_all(edit plan, "Ann, 0770 001\nBen, 0770 002\nCat, 0770 003")
  expect add_all(edit plan, "ann, 0770 001\n\nBen\nCat, 0770 001\nDev") == Outcome {
    added: 1,
    without_phone: 1,
    repeats: ["ann", "Ben", "Cat"],
    unused: ["Cat, 0770 001"],
  }
}

test "a row that can't be added is left over whole, with every line of its cells" {
  var plan = Plan()
  row = "07700 900132\tDi Orr\t\"asthma\ncarries an inhaler\""
  expect add_all(edit plan, row) == Outcome { unused: [row] }
}

test "where several columns could be the phone, none is lost" {
  expect read("Ann\t10234\t1023456\t07700 900123\t42\t020 7946 0001")
    == [Volunteer { name: "Ann", phone: "1023456, 07700 900123, 020 7946 0001" }]
}

table Phone | text: Str {
  mobile    | "07700 900123"
  shortest  | "555 0123"
  abroad    | "+44 (0)20 7946–0001"
  bracketed | "(07700 900123)"
  dotted    | "01.02.03.04.05"
  slashed   | "030/12 34 56"
  like_date | "12-34-1984"
  extension | "(020) 7946.0001 ext 4"
  ext_dot   | "020 7946 0001 (Ext. 12)"
  ext_x     | "01 23 45 67 89x4"
  wide      | "０９０－１２３４－５６７８"
  arabic    | "٠٧٧٠٠٩٠٠١٢٣"
}

// What else a coordinator knows about people.
table Note  | text: Str {
  blank     | ""
  illness   | "epileptic"
  year      | "heart op 2024 no lifting"
  email     | "a19840503@example.com"
  address   | "at 1234 High Street"
  six_long  | "member 123456 since May"
  bracketed | "(2 children)"
  ordinal   | "1st aider"
  inches    | `wears 32" waders`
  day_first | "03/05/1984"
  us_date   | "5-23-1984"
  iso_date  | "1984-05-03"
  dotted    | "3.5.1984"
  short     | "03/05/84"
  labeled   | "DOB:03/05/1984"
  by_name   | "3 May 1984"
  us_name   | "Sept 3rd 1984"
  hyphened  | "03-May-1984"
  stamp     | "2027-01-08 14:22:31"
  stay      | "14/05/2027-16/05/2027"
}

data Entry { before: Note, phone: Phone?, after: Note }

fn Entry.text(self) -> Text { "{@before.text} {@phone?.text else ""} {@after.text}".trim() }

type Cell = plain(Entry) | quoted(Entry, Entry)

fn Cell.text(self) -> Text {
  match self {
    :plain(entry) => entry.text()
    :quoted(one, other) => "\"{"{one.text()}\n{other.text()};\tor, ask".replace(`"`, `""`)}\""
  }
}

fn Cell.phones(self) -> List<Text> {
  entries: List<Entry> = match self {
    :plain(entry) => [entry]
    :quoted(one, other) => [one, other]
  }

  entries.filter_map(it => it.phone).map(it => Text(it.text))
}

table Naming  | typed: Str          | name: Str {
  whole       | "Ann Lee"           | "Ann Lee"
  in_two      | "Cat|de la Roy"     | "Cat de la Roy"
  single      | "Eve|"              | "Eve"
  with_email  | "Flo|f@example.com" | "Flo"
  with_date   | "Gil|3 May 1984"    | "Gil"
  numbered    | "12|Kim Low"        | "Kim Low"
  after_email | "h@example.com|H Y" | "H Y"
  quoted      | `"Orr, Di"`         | "Orr, Di"
  nicknamed   | `"Bob" Smith`       | `"Bob" Smith`
}

table Separator | text: Str {
  tab           | "\t"
  comma         | ", "
  semicolon     | ";"
}

test "whatever else a sheet holds, it gives just each row's name and phones" (
  rows: List<(Naming, List<Cell>)>,
  between: Separator,
  is_from_windows: Bool,
) {
  var lines = List<Text>(), people = List<Volunteer>()
  for (naming, cells) in rows {
    if people.any(it => it.name == naming.name) { continue }
    columns = [naming.typed.replace("|", between.text)] + cells.map(it => it.text())
    lines.push(columns.join(between.text))
    people.push(Volunteer {
      name: naming.name,
      phone: cells.flat_map(it => it.phones()).join(", "),
    })
  }

  expect read(lines.join(if is_from_windows { "\r\n" } else { "\n" })) == people
}

test "any phone is read whole and alone, whichever note shares its column" {
  for phone in Phone.all {
    for note in Note.all {
      for cell in ["{note.text} {phone.text}", "{phone.text} {note.text}"] {
        expect read("Ann Lee\t{cell}") == [Volunteer { name: "Ann Lee", phone: phone.text }]
      }
    }
  }
}

test "however a phone is set off from a name, it's the same person, with the same phone" {
  names = [
    "Eve",
    "Mary-Jo O'Neil",
    "Robert (Bob) Smith",
    "Al Day Jr.",
    "Cat\tRoy-Low",
    "サリー",
    "\u{2067}علي\u{2069}",
  ]
  marks = ["-", "--", "‐", "–", "—", "−", ":", ":-", "：", "=", "|", "/", "•", "->", ":\u{202a}"]
  for name in names {
    for phone in ["07700 900123", "+44 7700 900123", "(020) 7946 0001"] {
      person = Volunteer { name: name.replace("\t", " "), phone }
      rows = marks.flat_map(
        it => ["{it}", " {it} ", "{it} ", " {it}\t"].map(gap => "{name}{gap}{phone}")
      ) + ["\"{person.name}, {phone}\"", "\"{person.name} -\n{phone}\""]
      for row in rows { expect read(row) == [person] }
    }
  }
}

test "every row of any text is added, reported as a repeat or left in the box" (list: Text) {
  var plan = Plan()
  outcome = add_all(edit plan, list)
  expect outcome.added + outcome.repeats.size + outcome.unused.size >= pasted_rows.read(list).size
  expect outcome.added == plan.volunteers.size
  expect outcome.without_phone == plan.volunteers.values().count(it => it.phone == "")
}
