import json
import test_tabs { BrowserTab, css, open_tab }
import ../fete { small_plan }

with test_tabs

test "the paper has the slips that are on show, and nothing else" {
  set_time_limit(120s)
  tab = open_tab("/")
  tab.click("Mark this slip as issued")
  tab.set_printing(true)
  expect tab.texts(css(".head-name")) == ["Priya Nair"] and not tab.is_visible("Undo")
  tab.set_printing(false)
  tab.click("Issue 59")
  tab.click("Print 59 slips")
  tab.set_printing(true)
  names = tab.texts(css(".head-name"))
  expect names.size == 59 and not names.has("Priya Nair")
  tab.set_printing(false)
  tab.click("All slips")
  expect tab.is_visible("Print 60 slips") and tab.is_visible("Undo")
}

test "a slip that was edited after it was printed isn't marked without a warning" {
  tab = open_tab("/")
  tab.click("Print this slip")
  tab.type("Date", "Sunday")
  tab.click("Mark this slip as issued")
  expect tab.is_visible("1 slip is new or changed since you last printed")
  tab.click("Cancel")
  expect tab.texts(css(".slip-status")) == ["Not issued yet"]
  tab.click("Print this slip")
  tab.click("Mark this slip as issued")
  expect tab.texts(css(".slip-status")) == ["Up to date"]
}

fn open_stack() -> BrowserTab {
  tab = open_tab("/")
  tab.store(:unsent, "plan", json.encode(small_plan()))
  tab.click("Issue 4")
  tab
}

test "a slip that joined the stack after it was printed isn't marked without a warning" {
  set_time_limit(120s)
  tab = open_stack()
  tab.click("Print 4 slips")
  tab.type("New volunteers", "Eve")
  tab.click("Add volunteers")
  tab.click("Mark as issued")
  expect tab.is_visible("1 slip is new or changed since you last printed")
  tab.click("Mark anyway")
  expect tab.texts(css(".summary h2")) == ["Every slip is up to date"]
}

test "nor is one whose stamp has changed" {
  set_time_limit(120s)
  tab = open_stack()
  tab.click("Mark as issued")
  tab.type("Date", "2 May")
  tab.click("Print 4 slips")
  tab.click("Take back the last issue")
  tab.click("Take it back")
  tab.click("Mark as issued")
  expect tab.is_visible("4 slips are new or changed since you last printed")
}

type Meanwhile = reload | rewording | undone_rewording | stand_in | another_slip | take_back

test "marking warns exactly when the stack has a slip that isn't on the paper" {
  set_time_limit(400s)
  tab = open_stack()

  // As with a copy from another computer, the first issue wasn't printed here.
  for button in ["Mark as issued", "Cat drops out", "Issue 1", "Print 1 slip"] { tab.click(button) }
  paper = tab.texts(css("main .slip"))
  interrupt(tab, each(Meanwhile.all))
  tab.click(css("[role=tab]:last-of-type"))
  is_all_on_paper = tab.texts(css("main .slip")).all(slip => paper.has(slip))
  tab.click("Mark as issued")
  expect tab.is_visible("Mark anyway") == not is_all_on_paper
}

fn interrupt(tab: BrowserTab, meanwhile: Meanwhile) {
  match meanwhile {
    :reload => tab.reload()
    :rewording => tab.type("Date", "2 May")
    :undone_rewording => {
      tab.type("Date", "2 May")
      tab.click("Undo")
    }
    :stand_in => {
      tab.click("To sort out 2")
      tab.click("Dev stands in for Cat")
    }
    :another_slip => {
      tab.type("Start of Gate shift 1", "8:15")
      tab.press("enter")
    }
    :take_back => {
      tab.click("Take back the last issue")
      tab.click("Take it back")
    }
  }
}
