import test_tabs { css, open_tab }
import ../page_helpers { add_volunteers, enter, give, go_to }

with test_tabs

test "a late dropout gives a short stack of replacements, stamped and flagged" {
  set_time_limit(120s)
  tab = open_tab("/")
  tab.click("Issue 60")
  expect tab.texts(css(".summary h2")) == ["60 new slips to print"]
  expect tab.count(css("main .slip")) == 60
  tab.click("Mark as issued")
  expect tab.texts(css(".summary h2")) == ["Every slip is up to date"]

  tab.reload()
  tab.click("Drops out")
  tab.click("Jo Whitlock stands in for Priya Nair")
  tab.click("Issue 3")
  expect tab.texts(css(".summary h2, .withdrawn"))
    == ["3 replacements to print", "No longer valid: the slip of Priya Nair."]
  expect tab.texts(css("main .head-name")) == ["Gareth Bevan", "Jo Whitlock", "Tom Ashworth"]
  expect tab.texts(css("main .stamp b")) == ["Revision 2", "Revision 2", "Revision 2"]
  expect tab.texts(css("main .line-struck, main .line-added"))[..5] == [
    "Was 13:00 Field Gate Take over from Priya Nair 07700 900114",
    "New 13:00 Field Gate Take over from Jo Whitlock 07700 900816",
    "Was 13:00 Field Gate Get Gate key from Priya Nair 07700 900114",
    "New 13:00 Field Gate Get Gate key from Jo Whitlock 07700 900816",
    "New 10:00 Field Gate Take over from Tom Ashworth 07700 900101",
  ]

  tab.click("Record")
  expect tab.texts(css(".record td"))[..4] == ["Gareth Bevan", "18", "Needs reissuing", "1"]
  tab.click("Mark as issued")
  tab.type("Search the record", "Gareth")
  expect tab.texts(css(".record td"))[..4] == ["Gareth Bevan", "18", "Up to date", "2"]
  tab.type("Search the record", "Priya")
  expect tab.texts(css(".record td"))[..4] == ["Priya Nair", "45", "Withdrawn", "1"]
}

test "a dropout from a double shift replaces only the slip that named them" {
  set_time_limit(120s)
  tab = open_tab("/")
  give(tab, "Car Park shift 5: Owen Pryce", "Dan Kowalski")
  tab.click("Issue 60")
  tab.click("Mark as issued")
  tab.click("Dan Kowalski drops out")
  for should_reload in [false, true] {
    if should_reload { tab.reload() }
    tab.click("Issue 1")
    expect tab.texts(css("main .head-name, main .stamp b, main .line-struck, main .line-added"))
      == [
        "Stuart Bell",
        "Revision 2",
        "Was 13:30 Car Park Take over from Dan Kowalski 07700 900166",
        "New 13:30 Car Park Take over from nobody yet (unfilled)",
      ]
    tab.click("To sort out 3")
    expect tab.texts(css(".vacancies h2, .vacancies li p"))[..3] == [
      "Dan Kowalski dropped out",
      "Stand at Car Park 07:30–10:30",
      "Stand at Car Park 10:30–13:30",
    ]
  }

  tab.click("Jo Whitlock stands in for Dan Kowalski")
  tab.click("Issue 2")
  expect tab.texts(css(".summary h2, main .head-name"))
    == ["2 replacements to print", "Jo Whitlock", "Stuart Bell"]
}

test "a slip needs reissuing only while its words differ from the issued copy" {
  tab = open_tab("/")
  expect tab.texts(css(".slip-status")) == ["Not issued yet"]
  tab.click("Mark this slip as issued")
  tab.type("Date", "Sunday")
  expect tab.texts(css(".slip-status, main .stamp b")) == ["Needs reissuing", "Revision 2"]
  tab.type("Date", "Saturday  15 May 2027 ")
  expect tab.texts(css(".slip-status, main .stamp b")) == ["Up to date", "Revision 1"]
}

test "undoing an edit that was issued calls for another revision, until the issue is taken back" {
  set_time_limit(120s)
  tab = open_tab("/")
  tab.click("Mark this slip as issued")
  tab.type("Date", "Sunday")
  tab.click("Mark this slip as issued")
  tab.click("Undo")
  expect tab.texts(css("main .line-struck, main .line-added, main .stamp b"))
    == ["Was Sunday", "New Saturday 15 May 2027", "Revision 3"]
  tab.click("Issue 60")
  expect tab.texts(css(".summary h2")) == ["1 replacement and 59 new slips to print"]
  tab.click("Take back the last issue")
  tab.click("Cancel")
  expect tab.texts(css(".summary h2")) == ["1 replacement and 59 new slips to print"]
  tab.click("Take back the last issue")
  tab.click("Take it back")
  expect tab.texts(css(".summary h2")) == ["59 new slips to print"]
}

test "a corrected name is flagged, and the stub has only the new one" {
  tab = open_tab("/")
  tab.type("Slip for", "Alan Frith")
  tab.click("Mark this slip as issued")
  enter(tab, "Name of Alan Frith", "Alan Firth")
  expect tab.texts(css("main .line-struck, main .line-added, main .stub-name"))
    == ["Was Alan Frith", "New Alan Firth", "No. 2 Alan Firth Rev. 2"]
}

test "a newcomer doesn't inherit the issued slip of one who was undone" {
  tab = open_tab("/")
  add_volunteers(tab, "Abe")
  tab.type("Slip for", "Abe")
  tab.click("Mark this slip as issued")
  tab.click("Undo")
  add_volunteers(tab, "Ada")
  tab.type("Slip for", "Ada")
  expect tab.texts(css(".slip-status, main .stamp b")) == ["Not issued yet", "Revision 1"]
}

test "two tabs keep one record" {
  set_time_limit(120s)
  first = open_tab("/")
  second = open_tab("/")
  second.click("Next slip")
  first.click("Mark this slip as issued")
  second.click("Mark this slip as issued")
  first.click("Issue 58")

  // Taking back the first tab's issue would erase the second's too.
  expect not first.is_visible("Take back the last issue")
}

test "two dropouts' slips are both withdrawn, and a double click brings back only one" {
  set_time_limit(120s)
  tab = open_tab("/")
  expect tab.texts(css("main .stamp b, main .stamp small")) == ["Revision 1", "First issue"]
  for button in ["Issue 60", "Mark as issued", "Slip", "Drops out", "Slip"] { tab.click(button) }
  tab.type("Slip for", "Tom Ashworth")
  for button in ["Drops out", "Issue 2"] { tab.click(button) }
  expect tab.texts(css(".summary h2, .withdrawn"))
    == ["2 replacements to print", "No longer valid: the slip of Tom Ashworth, and of Priya Nair."]
  expect tab.texts(css("main .stub-name"))
    == ["No. 18 Gareth Bevan Rev. 2", "No. 36 Margaret Okafor Rev. 2"]
  expect tab.texts(css("main .stamp b, main .stamp small"))
    == ["Revision 2", "Destroy earlier slips", "Revision 2", "Destroy earlier slips"]

  go_to(tab, "To sort out")
  tab.double_click("Bring back Tom Ashworth")
  expect tab.is_visible("Field Gate shift 1: Tom Ashworth")
  expect tab.texts(css(".vacancies h2")) == ["Priya Nair dropped out", "Unfilled duties"]
}
