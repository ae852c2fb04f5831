import test_tabs { css, open_tab }

with test_tabs

test "the paper has the slips that are on show, and nothing else" {
  set_time_limit(120s)
  tab = open_tab("/")
  tab.click("Mark this slip as issued")
  tab.set_printing(true)
  expect tab.texts(css(".head-name")) == ["Priya Nair"] and not tab.is_visible("Undo")
  tab.set_printing(false)
  tab.click("Issue 59")
  tab.click("Print 59 slips")
  tab.set_printing(true)
  names = tab.texts(css(".head-name"))
  expect names.size == 59 and not names.has("Priya Nair")
  tab.set_printing(false)
  tab.click("All slips")
  expect tab.is_visible("Print 60 slips") and tab.is_visible("Undo")
}

test "a slip that was edited after it was printed isn't marked without a warning" {
  tab = open_tab("/")
  tab.click("Print this slip")
  tab.type("Date", "Sunday")
  tab.click("Mark this slip as issued")
  expect tab.is_visible("1 slip has changed since you last printed")
  tab.click("Cancel")
  expect tab.texts(css(".slip-status")) == ["Not issued yet"]
  tab.click("Print this slip")
  tab.click("Mark this slip as issued")
  expect tab.texts(css(".slip-status")) == ["Up to date"]
}
