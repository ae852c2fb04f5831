// The coordinator's own cases of numbered slips, on the sample walk.
import json
import test_tabs { BrowserTab, css, open_tab }
import ./page_helpers {
  add_volunteers, enter, give, go_to, names_and_numbers, open_copy, open_fete_stack, open_issued,
  save_copy,
}
import ./register { Register }
import ./sample
import ./wording

with test_tabs

// The stubs in one of Issue's trays, each of which has to have the number at the top of its slip.
fn stubs(tab: BrowserTab, tray: Str) -> List<Text> {
  go_to(tab, "Issue")
  tab.click(tray)
  expect tab.texts(css("main header .number")) == tab.texts(css("main .stub .number"))
  tab.texts(css("main .stub-name"))
}

// As the page saved it before there were numbers.
fn older_copy(issued: Register) -> Text {
  `{"plan":` + json.encode(sample.walk) + `,"issued":` + json.encode(issued) + "}"
}

test "the sample's stack runs from 1 to 60, and so does an older copy's" {
  set_time_limit(120s)
  tab = if each(false, true) { open_copy(older_copy(Register()), "laptop") } else { open_tab("/") }
  stack = stubs(tab, "To print")
  expect tab.texts(css("main header .number")) == List.filled_by(60, i => "No. {i + 1}")
  expect [1, 26, 45, 55, 60].map(number => stack[number - 1]) == [
    "No. 1 Aisha Rahman Rev. 1",
    "No. 26 Jo Whitlock Rev. 1",
    "No. 45 Priya Nair Rev. 1",
    "No. 55 Tom Ashworth Rev. 1",
    "No. 60 Zoe Farrow Rev. 1",
  ]
}

test "a replacement has its number, which isn't flagged" {
  set_time_limit(120s)
  tab = open_issued()
  enter(tab, "Start of Field Gate shift 2", "09:30")
  expect stubs(tab, "To print") == ["No. 45 Priya Nair Rev. 2", "No. 55 Tom Ashworth Rev. 2"]
  expect tab.texts(css("main .stamp b")) == ["Revision 2", "Revision 2"]
  expect tab.texts(css("main .line-struck, main .line-added")) == [
    "New 09:30 Field Gate On duty until 13:00",
    "New 09:30 Field Gate Get Gate key from Tom Ashworth 07700 900101",
    "Was 10:00 Field Gate On duty until 13:00",
    "Was 10:00 Field Gate Get Gate key from Tom Ashworth 07700 900101",
    "Was Report to Field Gate by 10:00",
    "New Report to Field Gate by 09:30",
    "Was 10:00 Field Gate Give Gate key to Priya Nair 07700 900114",
    "New 09:30 Field Gate Give Gate key to Priya Nair 07700 900114",
  ]
}

test "replacements have the same numbers after a reload, and in another browser" {
  set_time_limit(120s)
  tab = open_issued()
  give(tab, "Field Gate shift 2: Priya Nair", "Jo Whitlock")
  replacements: List<Text> = [
    "No. 18 Gareth Bevan Rev. 2",
    "No. 26 Jo Whitlock Rev. 2",
    "No. 45 Priya Nair Rev. 2",
    "No. 55 Tom Ashworth Rev. 2",
  ]
  expect stubs(tab, "To print") == replacements
  tab.reload()
  expect stubs(tab, "To print") == replacements
  expect stubs(open_copy(save_copy(tab), "laptop"), "To print") == replacements
}

test "a blank plan starts again from 1, in order of name whatever its capitals and accents" {
  set_time_limit(120s)
  tab = open_issued()
  for button in ["File", "Start a blank plan", "Replace"] { tab.click(button) }
  tab.paste("New volunteers", "Zoe Hart\nÉmile Roy\nben Cole\nAnn Lee")
  tab.click("Add volunteers")
  expect stubs(tab, "To print") == [
    "No. 1 Ann Lee Rev. 1",
    "No. 2 ben Cole Rev. 1",
    "No. 3 Émile Roy Rev. 1",
    "No. 4 Zoe Hart Rev. 1",
  ]
}

test "a dropout changes nobody's number, issued or not, and comes back to their own" {
  set_time_limit(120s)
  tab = open_fete_stack()
  if each(false, true) { tab.click("Mark as issued") }
  before = stubs(tab, "All slips")
  tab.click("Ann drops out")
  expect stubs(tab, "All slips")[1..] == ["No. 3 Cat Rev. 1", "No. 4 Dev Rev. 1"]
  tab.reload()
  for button in ["To sort out 2", "Bring back Ann"] { tab.click(button) }
  expect stubs(tab, "All slips") == before
}

test "a late newcomer or a new name moves no number that's on paper, even a withdrawn slip's" {
  set_time_limit(120s)
  tab = open_fete_stack()
  for button in ["Mark as issued", "Dev drops out"] { tab.click(button) }
  add_volunteers(tab, "Abe")
  expect stubs(tab, "To print") == ["No. 5 Abe Rev. 1"]
  for button in ["Mark as issued", "Undo"] { tab.click(button) }
  add_volunteers(tab, "Ada")
  enter(tab, "Name of Ann", "Zoe")
  other = open_copy(save_copy(tab), "laptop")
  expect stubs(other, "To print") == ["No. 6 Ada Rev. 1", "No. 2 Ben Rev. 2", "No. 1 Zoe Rev. 2"]
  other.click("Record")
  expect names_and_numbers(other)
    == ["Ben", "2", "Zoe", "1", "Ada", "6", "Cat", "3", "Dev", "4", "Abe", "5"]
}

test "numbers move until they're issued, so marking warns if they did since the print" {
  set_time_limit(120s)
  tab = open_fete_stack()
  tab.click("Print 4 slips")
  add_volunteers(tab, "Cal")
  tab.click("Mark as issued")
  expect tab.is_visible("3 slips are new or changed since you last printed")
  tab.click("Cancel")
  tab.click("Record")
  expect names_and_numbers(tab) == ["Ann", "1", "Ben", "2", "Cal", "3", "Cat", "4", "Dev", "5"]
}

test "of two with one name, the first to be added is first, even after they drop out and back" {
  set_time_limit(120s)
  tab = open_fete_stack()
  enter(tab, "Name of Dev", "Ann")
  for button in ["Show the slip for Gate shift 1", "Drops out", "Bring back Ann", "Issue 4"] {
    tab.click(button)
  }

  expect tab.texts(css("main .stub .number, main .stub .label"))[..5]
    == ["No. 1", "Report to", "Will carry", "No. 2", "In reserve"]
}

test "two tabs that each add and issue a newcomer give them different numbers" {
  set_time_limit(120s)
  first = open_fete_stack()
  first.click("Mark as issued")
  second = open_tab("/")
  add_volunteers(first, "Eve")
  first.click("Mark as issued")
  add_volunteers(second, "Abe")
  for button in ["Issue 1", "Mark as issued"] { second.click(button) }
  for tab in [first, second] {
    tab.click("Record")
    expect names_and_numbers(tab)
      == ["Abe", "6", "Ann", "1", "Ben", "2", "Cat", "3", "Dev", "4", "Eve", "5"]
  }
}

test "a slip that was issued before there were numbers is replaced, with its number flagged" {
  set_time_limit(120s)
  var issued = Register()
  issued.issue(sample.gatekeeper, wording.write_all(sample.walk)[sample.gatekeeper], Moment.epoch())
  tab = open_copy(older_copy(issued), "laptop")
  expect tab.texts(css(".slip-status, main .line-struck, main .line-added, main .stub-name"))
    == ["Needs reissuing", "New No. 45", "No. 45 Priya Nair Rev. 2"]
  tab.click("Mark this slip as issued")
  expect tab.texts(css(".slip-status, main .stub-name"))
    == ["Up to date", "No. 45 Priya Nair Rev. 2"]
}

test "someone with no name is numbered as an unnamed volunteer, in or out" {
  set_time_limit(120s)
  tab = open_tab("/")
  tab.type("Search the volunteers", "Priya")
  enter(tab, "Name of Priya Nair", "")
  expect tab.texts(css("main .stub-name")) == ["No. 55 Unnamed volunteer Rev. 1"]
  tab.click("Drops out")
  expect tab.is_visible("Unnamed volunteer dropped out")
  stack = stubs(tab, "To print")
  expect stack.has("No. 54 Tom Ashworth Rev. 1") and stack.last() == "No. 60 Zoe Farrow Rev. 1"
  go_to(tab, "To sort out")
  tab.click("Bring back Unnamed volunteer")
  expect stubs(tab, "To print")[54] == "No. 55 Unnamed volunteer Rev. 1"
}

test "the README's example runs as shown" {
  set_time_limit(120s)
  tab = open_tab("/")
  go_to(tab, "Issue")
  expect tab.is_visible("60 new slips to print")
  tab.click("Mark as issued")
  expect tab.is_visible("Every slip is up to date")
  for button in ["Slip", "Drops out"] { tab.click(button) }
  expect tab.is_visible("Give it all to")
  tab.click("Jo Whitlock stands in for Priya Nair")
  expect stubs(tab, "To print")
    == ["No. 18 Gareth Bevan Rev. 2", "No. 26 Jo Whitlock Rev. 2", "No. 55 Tom Ashworth Rev. 2"]
  expect tab.texts(css(".summary h2, .withdrawn"))
    == ["3 replacements to print", "No longer valid: the slip of Priya Nair."]
  lines = tab.texts(css("main .slip:last-of-type .line"))
  expect lines.has("Was 10:00 Field Gate Give Gate key to Priya Nair 07700 900114")
  expect lines.has("New 10:00 Field Gate Give Gate key to Jo Whitlock 07700 900816")
  tab.click("Mark as issued")
  expect tab.is_visible("Every slip is up to date")
}
