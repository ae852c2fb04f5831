import json
import test_tabs { BrowserTab, css, open_tab }
import ../fete { small_plan }
import ../page_helpers { add_volunteers, enter, give, open_plan }
import ../plan { Plan }

with test_tabs

test "a pasted list adds each new name once" {
  tab = open_tab("/")
  add_volunteers(tab, "Abe Low, 555 0123\npriya nair\nAbe Low")
  expect tab.is_visible("Added 1 volunteer. Already on the list: priya nair, Abe Low.")
  expect tab.value("Phone of Abe Low") == "555 0123"
  expect tab.texts(css(".roster .duties"))[..2]
    == ["In reserve", "Mill Lane Crossing 10:30–12:00, Radio 1"]
}

test "a corrected name and phone reach the slips of those they meet" {
  tab = open_tab("/")
  enter(tab, "Name of Gareth Bevan", "Gareth Bevin")
  enter(tab, "Phone of Gareth Bevin", "0456")
  expect tab.texts(css("main .box-day .words")).last() == "Relieved by Gareth Bevin 0456"
  tab.click("Gareth Bevin drops out")
  expect tab.is_visible("Gareth Bevin dropped out, leaving 2 duties unfilled.")
}

test "a double click drops only one volunteer" {
  tab = open_tab("/")
  tab.type("Slip for", "Jo Whitlock")
  tab.double_click("Drops out")
  expect tab.is_visible("Issue 59")
}

test "a list that's being typed outlasts a look at another tab" {
  set_time_limit(120s)
  tab = open_tab("/")
  tab.resize(390, 800)
  tab.click("Plan")
  tab.type("New volunteers", "Abe Low, 555 0123")
  tab.click("Slip")
  tab.click("Plan")
  expect tab.value("New volunteers") == "Abe Low, 555 0123"
}

test "a line that can't be added stays in the box" {
  tab = open_tab("/")
  add_volunteers(tab, "0456, Bea Roy\nAbe Low, 555 0123\nPriya Nair, 555 0789\nAlan Frith")
  expect tab.value("New volunteers") == "0456, Bea Roy\nPriya Nair, 555 0789"
  expect tab.is_visible("Each line left in the box needs a new name at its start.")
}

type Next = reload | narrow | add | add_and_reload

test "whatever comes next, a phone that was typed is either in the plan or still in the box" {
  set_time_limit(120s)
  line = each("Eve, 555 0155", "Ann, 555 0155", "555 0155, Eve", "eve@example.com 555 0155")
  next = each(Next.all)
  tab = open_plan(small_plan())
  tab.type("New volunteers", line)
  if next is :add | :add_and_reload { tab.click("Add volunteers") }
  if next is :reload | :add_and_reload { tab.reload() }
  if next == :narrow {
    tab.resize(390, 800)
    tab.click("Plan")
  }

  is_in_plan = tab.is_visible("Phone of Eve") and tab.value("Phone of Eve") == "555 0155"
  expect tab.value("New volunteers") == if is_in_plan { "" } else { line }
}

// Pastes rows into the sample, and gives the name and phone of each person that it gains.
fn paste_rows(tab: BrowserTab, rows: [Str]) -> List<(Text, Text)> {
  tab.paste("New volunteers", rows.join("\n"))
  tab.click("Add volunteers")
  saved = json.decode<Plan>(tab.stored(:unsent, "plan") else panic("a plan is saved"))
  saved.volunteers.values()[60..].map(it => (it.name, it.phone))
}

test "a spreadsheet's private columns reach neither the plan nor anyone's slip" {
  set_time_limit(120s)
  tab = open_tab("/")
  expect paste_rows(tab, [
    "Ann Lee\t07700 900123\tdiabetic",
    "Ben Cole\t\tepileptic",
    "Hal Ray\tnone\tvegan",
    "Jo Tan\t3 May 1984\t07700 900130",
    "Gus Hay\t07700 900131\t03/05/1984\theart op 2024 no lifting",
    "Di Orr\t07700 900132\t\"asthma\ncarries an inhaler\"",
    "Sue Pickering\t\tvegan",
  ])
    == [
      ("Ann Lee", "07700 900123"),
      ("Ben Cole", ""),
      ("Hal Ray", ""),
      ("Jo Tan", "07700 900130"),
      ("Gus Hay", "07700 900131"),
      ("Di Orr", "07700 900132"),
    ]
  expect tab.is_visible("Added 6 volunteers. 2 have no phone. Already on the list: Sue Pickering.")
  expect tab.value("New volunteers") == ""
  give(tab, "Field Gate shift 1: Tom Ashworth", "Gus Hay")
  expect tab.texts(css("main .box-day .words")).has("Get Gate key from Gus Hay 07700 900131")
}

test "a name and its phones are picked out of rows of other shapes" {
  tab = open_tab("/")
  expect paste_rows(tab, [
    "Cat\tRoy\t1984-05-03\t07700 900133\t020 7946 0001 ext 4",
    "Fay Gil 07700 900134 diabetic",
    "Eve\t\tvegan",
    "12\tKim Low\tkim1984@example.org\t07700 900135\t1234 High Street",
    "Robert (Bob) Smith, +44 (0)20 7946 0002",
  ])
    == [
      ("Cat Roy", "07700 900133, 020 7946 0001 ext 4"),
      ("Fay Gil", "07700 900134"),
      ("Eve", ""),
      ("Kim Low", "07700 900135"),
      ("Robert (Bob) Smith", "+44 (0)20 7946 0002"),
    ]
  expect tab.is_visible("Added 5 volunteers. 1 has no phone.")
}

test "a dash or a colon before a phone isn't part of the name" {
  tab = open_tab("/")
  expect paste_rows(tab, [
    "Sue Pickering - 07700 900868",
    "Ann Lee: 07700 900123",
    "Mary-Jo O'Neil – 07700 900136",
  ]) == [("Ann Lee", "07700 900123"), ("Mary-Jo O'Neil", "07700 900136")]
  expect tab.is_visible("Added 2 volunteers. Already on the list: Sue Pickering.")
  expect tab.value("New volunteers") == ""
}

test "rows that are ambiguous are read as the README's limits say" {
  tab = open_tab("/")
  expect paste_rows(tab, [
    "Eve\tvegan",
    "Mary Jo\tSmith",
    "Ann Lee\t07700 900123 2 children",
    "Ben Cole, 020 7946 0001, ext 4",
    "1001\tKim Low\t07700 900135",
  ])
    == [
      ("Eve vegan", ""),
      ("Mary Jo", ""),
      ("Ann Lee", "07700 900123 2"),
      ("Ben Cole", "020 7946 0001"),
    ]
  expect tab.is_visible("Added 4 volunteers. 2 have no phone.")
  expect tab.value("New volunteers") == "1001\tKim Low\t07700 900135"
}
