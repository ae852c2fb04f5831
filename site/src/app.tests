import test_tabs { css, open_tab }

with test_tabs

test "the slip follows the plan as it's typed, and the plan outlasts a reload" {
  tab = open_tab("/")
  tab.type("Name of the event", "Moonlight Walk")
  tab.type("Name of Field Gate", "Top Gate")
  tab.type("Where to stand at Top Gate", "By the ash.")
  expect tab.texts(css("main .box-places .line")) == ["Top Gate By the ash."]
  tab.reload()
  expect tab.texts(css("main .head-event")) == ["Moonlight Walk"]
}

test "typing in one field is one step for Undo" {
  tab = open_tab("/")
  expect tab.is_disabled("Undo")
  tab.type("Name of the event", "Moon")
  tab.type("Name of the event", "Moonlight")
  tab.type("Date", "Sunday")
  tab.click("Undo")
  expect (tab.value("Name of the event"), tab.value("Date"))
    == ("Moonlight", "Saturday 15 May 2027")
  tab.press("ctrl+z")
  expect tab.value("Name of the event") == "Wendle Valley Hospice Walk" and tab.is_disabled("Undo")
  tab.click("Redo")
  tab.press("ctrl+shift+z")
  expect (tab.value("Name of the event"), tab.value("Date")) == ("Moonlight", "Sunday")
}

test "Undo can't erase what another tab wrote" {
  first = open_tab("/")
  second = open_tab("/")
  first.type("Name of the event", "Moonlight")
  second.type("Date", "Sunday")
  expect first.is_disabled("Undo")
  first.type("Name of the event", "Starlight")
  first.click("Undo")
  expect (second.value("Name of the event"), second.value("Date")) == ("Moonlight", "Sunday")
}

test "a post can be added and removed, unless things change hands there" {
  tab = open_tab("/")
  tab.click("Add a post")
  expect tab.is_focused("Name of Unnamed post")
  tab.click("Remove Unnamed post")
  expect not tab.is_visible("Name of Unnamed post")
  tab.click("Remove Field Gate")
  expect tab.is_visible("Things change hands at Field Gate. Move those handovers first.")
  expect tab.is_visible("Name of Field Gate")
}

test "on a phone the plan is a tab, and every tab fits" {
  set_time_limit(120s)
  tab = open_tab("/")
  tab.resize(390, 800)
  for name in ["Plan", "Slip", "Follow", "To sort out 1", "Issue 60"] {
    tab.click(css("[role=tab]", text: name))
    expect not tab.overflows_horizontally(css("html"))
    expect not tab.overflows_horizontally(css(if name == "Plan" { ".pages" } else { ".panel" }))
  }
}

test "clicking and typing at random breaks nothing" {
  set_time_limit(300s)
  open_tab("/").run_random_steps(40)
}
