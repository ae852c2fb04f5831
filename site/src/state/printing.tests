import test_tabs { BrowserTab, TabStorageArea, css, open_tab }
import ../page_helpers { add_volunteers, enter, go_to, open_copy, open_fete_stack, save_copy }

with test_tabs

test "the paper has the slips that are on show, and nothing else" {
  set_time_limit(120s)
  tab = open_tab("/")
  tab.click("Mark this slip as issued")
  tab.set_printing(true)
  expect tab.texts(css(".head-name")) == ["Priya Nair"] and not tab.is_visible("Undo")
  tab.set_printing(false)
  tab.click("Issue 59")
  tab.click("Print 59 slips")
  tab.set_printing(true)
  names = tab.texts(css(".head-name"))
  expect names.size == 59 and not names.has("Priya Nair")
  tab.set_printing(false)
  tab.click("All slips")
  expect tab.is_visible("Print 60 slips") and tab.is_visible("Undo")
}

test "a slip that was edited after it was printed isn't marked without a warning" {
  tab = open_tab("/")
  tab.click("Print this slip")
  tab.type("Date", "Sunday")
  tab.click("Mark this slip as issued")
  expect tab.is_visible("1 slip is new or changed since you last printed")
  tab.click("Cancel")
  expect tab.texts(css(".slip-status")) == ["Not issued yet"]
  tab.click("Print this slip")
  tab.click("Mark this slip as issued")
  expect tab.texts(css(".slip-status")) == ["Up to date"]
}

test "a slip that joined the stack after it was printed isn't marked without a warning" {
  set_time_limit(120s)
  tab = open_fete_stack()
  tab.click("Print 4 slips")
  add_volunteers(tab, "Eve")
  tab.click("Mark as issued")
  expect tab.is_visible("1 slip is new or changed since you last printed")
  tab.click("Mark anyway")
  expect tab.texts(css(".summary h2")) == ["Every slip is up to date"]
}

test "nor is one whose stamp has changed" {
  set_time_limit(120s)
  tab = open_fete_stack()
  tab.click("Mark as issued")
  tab.type("Date", "2 May")
  tab.click("Print 4 slips")
  tab.click("Take back the last issue")
  tab.click("Take it back")
  tab.click("Mark as issued")
  expect tab.is_visible("4 slips are new or changed since you last printed")
}

type Meanwhile = reload | rewording | undone_rewording | stand_in | another_slip | take_back

test "marking warns exactly when the stack has a slip that isn't on the paper" {
  set_time_limit(400s)
  tab = open_fete_stack()

  // As with a copy from another computer, the first issue wasn't printed here.
  for button in ["Mark as issued", "Cat drops out", "Issue 1", "Print 1 slip"] { tab.click(button) }
  paper = tab.texts(css("main .slip"))
  interrupt(tab, each(Meanwhile.all))
  go_to(tab, "Issue")
  is_all_on_paper = tab.texts(css("main .slip")).all(slip => paper.has(slip))
  tab.click("Mark as issued")
  expect tab.is_visible("Mark anyway") == not is_all_on_paper
}

fn interrupt(tab: BrowserTab, meanwhile: Meanwhile) {
  match meanwhile {
    :reload => tab.reload()
    :rewording => tab.type("Date", "2 May")
    :undone_rewording => {
      tab.type("Date", "2 May")
      tab.click("Undo")
    }
    :stand_in => {
      tab.click("To sort out 2")
      tab.click("Dev stands in for Cat")
    }
    :another_slip => enter(tab, "Start of Gate shift 1", "8:15")
    :take_back => {
      tab.click("Take back the last issue")
      tab.click("Take it back")
    }
  }
}

// Presses Mark as issued, and gives the question that it asks, or none if it just marks.
fn try_marking(tab: BrowserTab) -> Text? {
  go_to(tab, "Issue")
  tab.click("Mark as issued")
  if not tab.is_visible("Mark anyway") { return none }
  question = tab.texts(css("dialog h2"))[0]
  tab.click("Cancel")
  question
}

test "a saved copy remembers what was printed, in whichever browser it's opened" {
  set_time_limit(300s)
  first = open_tab("/")
  for button in ["Issue 60", "Print 60 slips"] { first.click(button) }
  tab = open_copy(save_copy(first), each("tab", "laptop"))
  enter(tab, "Start of Field Gate shift 2", "09:30")
  expect try_marking(tab) == "2 slips are new or changed since you last printed"
  tab.click("Undo")
  expect try_marking(tab) is none and tab.is_visible("Marked 60 slips as issued.")
}

test "a copy that knows of no print asks nothing, until something is printed" {
  set_time_limit(300s)
  first = open_fete_stack()
  first.click("Mark as issued")
  [some(plan), some(issued)] =
    ["plan", "issued"].map(key => first.stored(:unsent, key)) else panic("both are saved")

  // The first is as the page saved it before copies remembered prints.
  file = each(`{"plan":` + plan + `,"issued":` + issued + "}", save_copy(first))
  for button in ["All slips", "Print 4 slips"] { first.click(button) }
  tab = open_copy(file, "tab")
  tab.type("Date", "2 May")
  expect tab.texts(css("main .line-struck")) == ["Was 1 May"]
  expect try_marking(tab) is none and tab.is_visible("Marked 4 slips as issued.")
  tab.type("Date", "3 May")
  tab.click("Print 4 slips")
  tab.type("Date", "4 May")
  expect try_marking(tab) == "4 slips are new or changed since you last printed"
}

table History      | stale: Int {
  never_printed    | 0
  printed          | 0
  reworded_since   | 4
  printed_just_one | 3
  restamped_since  | 4
  reprinted        | 0
}

fn live_through(history: History) -> BrowserTab {
  tab = open_fete_stack()
  if history == :printed_just_one {
    for button in ["Slip", "Print this slip"] { tab.click(button) }
  } else if history != :never_printed {
    tab.click("Print 4 slips")
  }

  if history is :restamped_since | :reprinted { tab.click("Mark as issued") }
  if history is :reworded_since | :restamped_since | :reprinted { tab.type("Date", "2 May") }
  if history is :restamped_since | :reprinted { tab.click("Print 4 slips") }
  if history == :restamped_since {
    for button in ["Take back the last issue", "Take it back"] { tab.click(button) }
  }

  tab
}

// It goes by the keys that are there, so that it covers whatever the page comes to save.
fn all_saved(tab: BrowserTab) -> List<(Text, Text?)> {
  areas: List<TabStorageArea> = [:local, :unsent]
  areas.flat_map(area => tab.stored_keys(area).sorted().map(key => (key, tab.stored(area, key))))
}

test "a copy carries all that's saved of an event, so marking warns just as it would have" {
  set_time_limit(600s)
  history = each(History.all)
  first = live_through(history)
  file = save_copy(first)
  before = all_saved(first)
  question: Text? = if history.stale == 0 {
    none
  } else {
    "{history.stale} slips are new or changed since you last printed"
  }

  expect try_marking(first) == question

  // This browser now has later prints, which the copy has to replace, and the laptop has none.
  first.type("Date", "9 May")
  first.click("Print 4 slips")
  for browser in ["tab", "laptop"] {
    tab = open_copy(file, browser)
    after = all_saved(tab)
    expect before.filter(it => not after.has(it)).map(((key, _)) => key) == []
    expect try_marking(tab) == question
  }
}
