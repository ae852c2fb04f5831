// The coordinator's own cases of numbered slips, on the sample walk.
import json
import test_tabs { BrowserTab, css, open_tab }
import ./register { Register }
import ./sample
import ./tied_walk { enter, give, open_copy, open_issued, save_copy }
import ./wording

with test_tabs

// The stubs in one of Issue's trays, each of which has to have the number at the top of its slip.
fn stubs(tab: BrowserTab, tray: Str) -> List<Text> {
  tab.click(css("[role=tab]:last-of-type"))
  tab.click(tray)
  expect tab.texts(css("main header .number")) == tab.texts(css("main .stub .number"))
  tab.texts(css("main .stub-name"))
}

// As the page saved it before there were numbers.
fn older_copy(issued: Register) -> Text {
  `{"plan":` + json.encode(sample.walk) + `,"issued":` + json.encode(issued) + "}"
}

test "the sample's stack runs from 1 to 60, and so does an older copy's" {
  set_time_limit(120s)
  tab = if each(false, true) { open_copy(older_copy(Register()), "laptop") } else { open_tab("/") }
  stack = stubs(tab, "To print")
  expect tab.texts(css("main header .number")) == List.filled_by(60, i => "No. {i + 1}")
  expect [1, 26, 45, 55, 60].map(number => stack[number - 1]) == [
    "No. 1 Aisha Rahman Rev. 1",
    "No. 26 Jo Whitlock Rev. 1",
    "No. 45 Priya Nair Rev. 1",
    "No. 55 Tom Ashworth Rev. 1",
    "No. 60 Zoe Farrow Rev. 1",
  ]
}

test "a replacement has its number, which isn't flagged" {
  set_time_limit(120s)
  tab = open_issued()
  enter(tab, "Start of Field Gate shift 2", "09:30")
  expect stubs(tab, "To print") == ["No. 45 Priya Nair Rev. 2", "No. 55 Tom Ashworth Rev. 2"]
  expect tab.texts(css("main .stamp b")) == ["Revision 2", "Revision 2"]
  expect tab.texts(css("main .line-struck, main .line-added")) == [
    "New 09:30 Field Gate On duty until 13:00",
    "New 09:30 Field Gate Get Gate key from Tom Ashworth 07700 900101",
    "Was 10:00 Field Gate On duty until 13:00",
    "Was 10:00 Field Gate Get Gate key from Tom Ashworth 07700 900101",
    "Was Report to Field Gate by 10:00",
    "New Report to Field Gate by 09:30",
    "Was 10:00 Field Gate Give Gate key to Priya Nair 07700 900114",
    "New 09:30 Field Gate Give Gate key to Priya Nair 07700 900114",
  ]
}

test "replacements have the same numbers after a reload, and in another browser" {
  set_time_limit(120s)
  tab = open_issued()
  give(tab, "Field Gate shift 2: Priya Nair", "Jo Whitlock")
  replacements: List<Text> = [
    "No. 18 Gareth Bevan Rev. 2",
    "No. 26 Jo Whitlock Rev. 2",
    "No. 45 Priya Nair Rev. 2",
    "No. 55 Tom Ashworth Rev. 2",
  ]
  expect stubs(tab, "To print") == replacements
  tab.reload()
  expect stubs(tab, "To print") == replacements
  expect stubs(open_copy(save_copy(tab), "laptop"), "To print") == replacements
}

test "a blank plan starts again from 1, in order of name whatever its capitals and accents" {
  set_time_limit(120s)
  tab = open_issued()
  for button in ["File", "Start a blank plan", "Replace"] { tab.click(button) }
  tab.paste("New volunteers", "Zoe Hart\nÉmile Roy\nben Cole\nAnn Lee")
  tab.click("Add volunteers")
  expect stubs(tab, "To print") == [
    "No. 1 Ann Lee Rev. 1",
    "No. 2 ben Cole Rev. 1",
    "No. 3 Émile Roy Rev. 1",
    "No. 4 Zoe Hart Rev. 1",
  ]
}
