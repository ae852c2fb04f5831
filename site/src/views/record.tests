import test_tabs { BrowserTab, css, open_tab, wait }
import ../fete { ann, cat, gate, hall, plan_without_duties, small_plan }
import ../page_helpers {
  add_volunteers, go_to, names_and_numbers, open_copy, open_fete_stack, open_issued, open_plan,
  save_copy,
}
import ../plan { Shift, Volunteer }

with test_tabs

fn issue_all_and_drop_priya() -> BrowserTab {
  tab = open_issued()
  for button in ["Slip", "Drops out"] { tab.click(button) }
  tab
}

test "a dropout who's brought back after a reload still holds a good slip" {
  set_time_limit(120s)
  tab = issue_all_and_drop_priya()
  tab.reload()
  for button in ["To sort out 3", "Bring back Priya Nair", "Issue"] { tab.click(button) }
  expect tab.texts(css(".summary h2, .withdrawn")) == ["Every slip is up to date"]
  tab.type("Search the volunteers", "Priya")
  expect tab.value("Phone of Priya Nair") == "07700 900114"
  tab.click("Undo")
  expect tab.texts(css(".summary h2, .withdrawn"))
    == ["2 replacements to print", "No longer valid: the slip of Priya Nair."]
  expect tab.is_disabled("Undo")
}

test "from a saved copy, she's back on the slips that were reissued without her" {
  set_time_limit(120s)
  tab = issue_all_and_drop_priya()
  for button in ["Issue 2", "Mark as issued"] { tab.click(button) }
  other = open_copy(save_copy(tab), "laptop")
  for button in ["To sort out 3", "Bring back Priya Nair", "Issue 2"] { other.click(button) }
  expect other.texts(css(".summary h2, .withdrawn, main .head-name, main .stamp b"))
    == ["2 replacements to print", "Gareth Bevan", "Revision 3", "Tom Ashworth", "Revision 3"]
  other.click("Slip")
  expect other.texts(css(".slip-status, main .head-name, main .stamp b"))
    == ["Up to date", "Priya Nair", "Revision 1"]
}

test "if her duties were given away, she comes back from the record as a reserve" {
  set_time_limit(120s)
  tab = issue_all_and_drop_priya()
  for button in ["Jo Whitlock stands in for Priya Nair", "Issue 3", "Mark as issued", "Record"] {
    tab.click(button)
  }

  tab.type("Search the record", "Priya")
  tab.click("Bring back Priya Nair")
  tab.click("To print")
  expect tab.texts(css(".summary h2, .withdrawn, main .head-name, main .stamp b"))
    == ["1 replacement to print", "Priya Nair", "Revision 2"]
  expect tab.count(css("main .box-day .line")) == 5
    and tab.count(css("main .box-day .line-struck")) == 5
  expect tab.texts(css("main .line-added")) == ["New In reserve No duties yet. Stay within reach."]
}

test "a dropout doesn't come back to the duties that a namesake left later" {
  set_time_limit(120s)
  var plan = plan_without_duties()
  plan.set_volunteer(cat, Volunteer { name: "Ann" })
  plan.add_shift(Shift { post: gate, start: 480, end: 600, cover: :filled(ann) })
  plan.add_shift(Shift { post: hall, start: 600, end: 720, cover: :filled(cat) })
  tab = open_plan(plan)
  for button in ["Issue 4", "Mark as issued", "Record"] { tab.click(button) }
  for button in ["Show the slip for Gate shift 1", "Drops out", "Ben stands in for Ann"] {
    tab.click(button)
  }

  for button in ["Show the slip for Hall shift 1", "Drops out", "Issue 1"] { tab.click(button) }

  // The two Anns' rows come after Ben's and Dev's.
  tab.click(css(".record tbody tr:nth-child(3) button"))
  expect tab.texts(css(".roster .duties")) == ["In reserve", "Gate 08:00–10:00", "In reserve"]
  expect tab.is_visible("Gate shift 1: Ben") and tab.is_visible("Hall shift 1: Unfilled, was Ann")
  tab.click("To sort out 1")
  tab.click("Bring back Ann")
  expect tab.texts(css(".roster .duties"))
    == ["In reserve", "Hall 10:00–12:00", "Gate 08:00–10:00", "In reserve"]
}

test "whichever two drop out, every slip is as it was once they're both back" {
  set_time_limit(300s)
  names = ["Ann", "Ben", "Cat", "Dev"]
  first = each(0..4)
  pair = [names[first], names[(first + each(1..4)) % 4]]
  tab = open_fete_stack()
  for button in ["Mark as issued", "All slips"] { tab.click(button) }
  issued = tab.texts(css("main .slip"))
  for name in pair { tab.click("{name} drops out") }
  tab.reload()
  go_to(tab, "Issue")
  tab.click("Record")
  for name in pair { tab.click("Bring back {name}") }
  tab.click("All slips")
  expect issued.size == 4 and tab.texts(css("main .slip")) == issued
  expect tab.texts(css(".summary h2, .withdrawn")) == ["Every slip is up to date"]
}

test "a name that's typed afresh is a new person, and the dropout can still come back" {
  tab = open_fete_stack()
  for button in ["Mark as issued", "Cat drops out"] { tab.click(button) }
  add_volunteers(tab, "Cat")
  for button in ["Bring back Cat", "Issue 1"] { tab.click(button) }
  expect tab.is_visible("Cat is back, with 2 duties.")
  expect tab.texts(css(".summary h2, .withdrawn, main .head-name"))
    == ["1 new slip to print", "Cat"]
}

test "a plan that was saved before dropouts were remembered opens, with no button" {
  tab = open_fete_stack()
  for button in ["Mark as issued", "Record", "Cat drops out"] { tab.click(button) }
  expect tab.is_visible("Bring back Cat")
  saved = tab.stored(:unsent, "plan") else panic("the plan is saved")
  tab.store(:unsent, "plan", saved.cut_text(`"dropouts"`).0 + `"next_id":15}`)
  expect tab.is_visible("Cat dropped out") and not tab.is_visible("Bring back Cat")
  tab.click("Issue 1")
  expect tab.is_visible("Withdrawn") and not tab.is_visible("Bring back Cat")
}

test "the record sorts by number, with 9 before 10, and is searched by it" {
  set_time_limit(120s)
  tab = open_tab("/")
  for button in ["Issue 60", "Record", "No."] { tab.click(button) }
  expect names_and_numbers(tab)[16..20] == ["Chris Yeo", "9", "Colin Hartley", "10"]
  tab.click("No.")
  expect names_and_numbers(tab)[..2] == ["Zoe Farrow", "60"]
  tab.type("Search the record", "45")
  expect names_and_numbers(tab) == ["Priya Nair", "45"]
}

test "a number isn't lost among the dates and revisions that have its digits" {
  set_time_limit(120s)
  tab = open_issued()
  tab.click("Record")
  for (number, name) in [("1", "Aisha Rahman"), ("27", "Josh Underhill")] {
    tab.type("Search the record", " {number} ")
    expect names_and_numbers(tab) == [name, number]
  }

  tab.type("Search the record", "2027")
  expect tab.count(css(".record tbody tr")) == 25
}

test "the record fits its pane at any width, with a long name and a dropout's button" {
  set_time_limit(300s)
  var plan = small_plan()
  plan.set_volunteer(ann, Volunteer { name: "Annabella Featherstonehaugh-Cholmondeley" })
  plan.set_volunteer(cat, Volunteer { name: "Cat Wolfeschlegelsteinhausen" })
  tab = open_plan(plan)
  for button in ["Issue 4", "Mark as issued", "Cat Wolfeschlegelsteinhausen drops out"] {
    tab.click(button)
  }

  for button in ["Issue 1", "Record"] { tab.click(button) }
  wait(20s)
  for width in [320, 390, 660, 700, 770, 1000, 1170, 1280, 1600] {
    tab.resize(width, 800)

    // The widest window has the widest margins, so its pane is also tried at its least.
    if width == 1600 { tab.press_in(css("[role=separator]"), "end") }
    expect tab.is_visible("Bring back Cat Wolfeschlegelsteinhausen")
    for box in ["html", ".panel", ".slips"] { expect not tab.overflows_horizontally(css(box)) }
  }

  expect tab.bounding_box(css(".panel")).width < 490.0
}

test "the record sorts by status and is searched by it, and only a withdrawn name isn't a link" {
  set_time_limit(120s)
  tab = open_fete_stack()
  for button in ["Mark as issued", "Cat drops out"] { tab.click(button) }
  add_volunteers(tab, "Eve")
  for button in ["Issue 2", "Record"] { tab.click(button) }
  expect tab.texts(css(".record td:nth-child(3)"))
    == ["Needs reissuing", "Not issued yet", "Up to date", "Up to date", "Withdrawn"]
  expect tab.texts(css(".record td:first-child button")) == ["Ben", "Eve", "Ann", "Dev"]
  tab.type("Search the record", "withdrawn")
  expect names_and_numbers(tab) == ["Cat", "3"]
  tab.type("Search the record", "plan")
  expect names_and_numbers(tab).is_empty()
}
