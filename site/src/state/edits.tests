import test_tabs { BrowserTab, open_tab, wait }
import ../page_helpers { enter, open_tie }

with test_tabs

fn expect_undo_to_name(tab: BrowserTab, words: Str) {
  wait(10s)  // An earlier message may have had the same words.
  tab.click("Undo")
  expect tab.is_visible("Undid {words}.") and tab.is_disabled("Undo")
}

test "Undo and Redo say what was removed" {
  set_time_limit(120s)
  tab = open_tab("/")
  for (button, words) in [
    ("Remove Field Gate shift 2", "removing a shift"),
    ("Remove Gate key handover 3", "removing a handover"),
    ("Remove Gate key", "removing Gate key"),
  ] {
    tab.click(button)
    expect_undo_to_name(tab, words)
    tab.click("Redo")
    expect tab.is_visible("Redid {words}.")
    tab.click("Undo")
  }
}

test "Undo says what was done to a handover" {
  set_time_limit(120s)
  tab = open_tab("/")
  enter(tab, "Time of Gate key handover 3", "09:45")
  expect_undo_to_name(tab, "moving a handover")
  open_tie(tab, "Gate key handover 3")
  tab.click("Untie")
  expect_undo_to_name(tab, "untying a handover")
  open_tie(tab, "Gate key handover 3")
  for button in ["Holder only", "Tie"] { tab.click(button) }
  expect_undo_to_name(tab, "tying a handover")
}

test "Undo says what was typed about" {
  set_time_limit(120s)
  tab = open_tab("/")
  for (field, words) in [
    ("Phone of Alan Frith", "changing Alan Frith's details"),
    ("Name of Alan Frith", "changing Alan Frith's details"),
    ("Name of the event", "typing about the event"),
    ("Name of Field Gate", "typing about a post"),
    ("Name of Gate key", "typing about a thing"),
  ] {
    enter(tab, field, "07700 900999")
    expect_undo_to_name(tab, words)
  }
}
