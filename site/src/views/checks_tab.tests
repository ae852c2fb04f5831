import test_tabs { css, open_tab }
import ../fete { ann, ben, cat, dev, small_plan }
import ../page_helpers { give, go_to, open_plan }
import ../plan { Volunteer }

with test_tabs

test "a dropout's duties stay in the plan as unfilled, and a reserve can take them all" {
  tab = open_tab("/")
  tab.click("Drops out")
  expect tab.texts(css("[role=tab][aria-selected=true]")) == ["To sort out 3"]
  expect tab.texts(css(".vacancies h2, .vacancies li p")) == [
    "Priya Nair dropped out",
    "Stand at Field Gate 10:00–13:00",
    "Carry Gate key from Field Gate 10:00 to Field Gate 13:00",
    "Unfilled duties",
    "Carry First aid bag from Lock Cottage 14:00 to First Aid Tent 15:00",
  ]
  expect tab.is_visible("Field Gate shift 2: Unfilled, was Priya Nair")
  expect tab.is_visible("Gate key handover 3: Unfilled, was Priya Nair")

  tab.click("Jo Whitlock stands in for Priya Nair")
  expect tab.is_visible("Field Gate shift 2: Jo Whitlock")
  expect tab.is_visible("Gate key handover 3: Jo Whitlock")
  expect tab.texts(css(".vacancies h2")) == ["Unfilled duties"]

  tab.click("Undo")
  tab.click("Undo")
  tab.click("Slip")
  expect tab.texts(css("main .head-name")) == ["Priya Nair"]
}

test "filling the last duty leaves nothing to sort out, unless its volunteer is busy" {
  set_time_limit(120s)
  tab = open_tab("/")
  tab.click("To sort out 1")
  tab.click(css(".vacancies .cover"))
  tab.press("enter")
  expect tab.is_visible("Nothing to sort out")

  give(tab, "First aid bag handover 4: Holly Vance", "Gareth")
  tab.click("Show: Gareth Bevan is needed at Field Gate 13:00–16:30 and at Lock Cottage 14:00.")
  expect tab.texts(css("main .head-name")) == ["Gareth Bevan"]
}

test "a warning about a post leads to it in the plan" {
  tab = open_tab("/")
  tab.click("Remove Field Gate shift 2")
  tab.click("To sort out 3")
  tab.click("Show: Field Gate has no shift for 10:00–13:00.")
  expect tab.is_focused("Name of Field Gate")
}

test "with no reserves, only someone who is free for all of it is offered" {
  set_time_limit(120s)
  var plan = small_plan()
  plan.remove_volunteer(dev)
  plan.remove_volunteer(ben)
  tab = open_plan(plan)
  tab.click("To sort out 2")
  expect tab.texts(css(".stand-ins button")) == ["Ann already there"]
  tab.click("Ann drops out")
  expect tab.texts(css(".vacancies .caption"))
    == ["Nobody is free for all of it", "Nobody is free for all of it"]
}

test "two dropouts with one name each get a stand-in of their own" {
  set_time_limit(120s)
  var plan = small_plan()
  plan.set_volunteer(cat, Volunteer { name: "Ann" })
  plan.remove_volunteer(ann)
  tab = open_plan(plan)
  tab.click("Ann drops out")
  expect tab.texts(css(".vacancies h2")) == ["Ann dropped out", "Ann (2) dropped out"]
  tab.click("Dev stands in for Ann (2)")
  expect tab.is_visible("Hall shift 1: Dev") and tab.is_visible("Gate shift 1: Unfilled, was Ann")
}

test "two posts, or two things, with one name are warned of" {
  set_time_limit(120s)
  tab = open_tab("/")
  tab.type("Name of Radio 2", "Radio 1")
  tab.type("Name of Tea Tent", "car park")
  go_to(tab, "To sort out")
  expect tab.texts(css(".warnings p"))
    == ["Two posts are called car park.", "Two things are called Radio 1."]
  tab.click("Show: Two posts are called car park.")
  expect tab.is_focused("Name of car park")
  tab.click("Show: Two things are called Radio 1.")
  expect tab.has_text(css(".journey"), "Duncan Moss")
}
