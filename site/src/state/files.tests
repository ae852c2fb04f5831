import test_tabs { BrowserTab, css, open_tab }
import ../fete { cat, dev, small_plan }
import ../page_helpers { give, open_plan, replace_with_copy, save_copy }

with test_tabs

test "a saved copy brings back the plan and what was issued" {
  set_time_limit(120s)
  tab = open_tab("/")
  tab.click("Mark this slip as issued")
  tab.type("Date", "Sunday")
  saved = save_copy(tab)
  expect tab.downloads()[0].name == "Wendle Valley Hospice Walk.json"
  tab.click("File")
  tab.click("Load the sample walk")
  tab.click("Replace")
  expect tab.texts(css(".slip-status")) == ["Not issued yet"] and tab.is_disabled("Undo")

  replace_with_copy(tab, saved)
  expect tab.texts(css(".slip-status, main .line-added")) == ["Needs reissuing", "New Sunday"]
}

test "a wrong file, or a change of mind, leaves the plan alone" {
  tab = open_tab("/")
  tab.add_file("other.json", "application/json", `{"birds": []}`.bytes)
  tab.click("File")
  tab.click("Open a saved copy")
  tab.drop_files(css(".drop-zone"), ["other.json"])
  expect tab.is_visible("That isn't a plan that was saved from this page.")
  tab.click("File")
  tab.click("Start a blank plan")
  tab.click("Cancel")
  expect tab.value("Name of the event") == "Wendle Valley Hospice Walk"
}

test "a blank plan says what it lacks, and can be written from nothing" {
  tab = open_tab("/")
  tab.click("File")
  tab.click("Start a blank plan")
  tab.click("Replace")
  expect tab.is_visible("Add a volunteer to the plan, and their slip will appear here.")
  tab.click("Follow")
  expect tab.is_visible("Add a thing to the plan, such as a key, and you can follow it here.")
  tab.click("Issue")
  expect tab.is_visible("There are no slips yet") and tab.is_disabled("Mark as issued")
  tab.click("Add a thing")
  tab.click("Add a handover of Unnamed thing")
  expect tab.is_visible("Add a post first, so that the handover has a place.")

  tab.click("Add a post")
  tab.type("Name of Unnamed post", "Door")
  tab.click("Add a shift at Door")
  give(tab, "Door shift 1: Unfilled", "Una")
  tab.click("Slip")
  expect tab.texts(css("main .line")) == [
    "No. 1",
    "Una",
    "09:00 Door On duty until 11:00",
    "11:00 Door Finish. Nobody relieves you",
    "Report to Door by 09:00",
  ]
}

test "saved work that can't be read is reported, until it's replaced" {
  tab = open_tab("/")
  tab.store(:unsent, "plan", "torn")
  tab.store(:unsent, "issued", "torn")
  expect tab.texts(css(".alert")) == [
    "The plan that was saved in this browser can't be read.",
    "The saved record of issued slips can't be read, so every slip counts as not issued.",
  ]
  for button in ["File", "Load the sample walk", "Replace"] { tab.click(button) }
  expect tab.count(css(".alert")) == 0 and tab.is_visible("Issue 60")
}

fn issue_two_slips() -> BrowserTab {
  var plan = small_plan()
  plan.remove_volunteer(cat)
  plan.remove_volunteer(dev)
  tab = open_plan(plan)
  for button in ["Issue 2", "Mark as issued"] { tab.click(button) }
  tab
}

fn saved_work(tab: BrowserTab) -> List<Text?> {
  ["plan", "issued"].map(key => tab.stored(:unsent, key))
}

test "a damaged plan shows no slips, and stays as it is until it's replaced with a yes" {
  set_time_limit(120s)
  tab = issue_two_slips()
  saved = save_copy(tab)
  tab.store(:unsent, "plan", "torn")
  damaged = saved_work(tab)
  tab.reload()
  expect tab.has_text(css(".alert"), "can't be read") and tab.count(css(".slip")) == 0
  tab.set_printing(true)
  expect tab.count(css(".slip")) == 0
  tab.set_printing(false)

  for button in ["File", "Start a blank plan", "Cancel"] { tab.click(button) }
  tab.reload()
  expect saved_work(tab) == damaged

  tab.click("File")
  expect tab.is_disabled("Save a copy")
  tab.press("escape")
  replace_with_copy(tab, saved)
  for button in ["Issue", "Record"] { tab.click(button) }
  expect tab.texts(css(".slip-status, .alert")) == ["Up to date", "Up to date"]
}

type Damage = emptied | cut_short | names_a_stranger

fn damage(tab: BrowserTab, how: Damage) {
  text = tab.stored(:unsent, "plan") else panic("a plan is saved")
  tab.store(:unsent, "plan", match how {
    :emptied => ""
    :cut_short => text.first_bytes(text.size / 2)
    :names_a_stranger => text.replace(`"filled":2`, `"filled":99`)
  })
}

test "however a plan is damaged, only the File menu is left, and a yes there mends it" {
  set_time_limit(300s)
  tab = issue_two_slips()
  damage(tab, each(Damage.all))
  tab.reload()
  expect tab.texts(css("button:enabled, input, textarea, select, a")) == ["File"]
  (choice, title) =
    each(("Start a blank plan", ""), ("Load the sample walk", "Wendle Valley Hospice Walk"))
  for button in ["File", choice, "Replace"] { tab.click(button) }
  tab.reload()
  expect tab.value("Name of the event") == title
}

type Underway = typing_a_time | picking | tying | undoing | redoing | marking | taking_back

test "nothing that was under way when a plan was damaged is saved over it or its record" {
  set_time_limit(400s)
  tab = issue_two_slips()
  tab.type("Date", "2 May")
  underway = each(Underway.all)
  match underway {
    :typing_a_time => tab.type("Start of Gate shift 1", "8:15")
    :picking => tab.click("Gate shift 1: Ann")
    :tying => tab.click("Tie of Key handover 1: Not tied")
    :undoing => {}
    :redoing => tab.click("Undo")
    :marking => {
      tab.click("Print 2 slips")
      tab.type("Date", "3 May")
      tab.click("Mark as issued")
    }
    :taking_back => tab.click("Take back the last issue")
  }

  damage(tab, :cut_short)
  damaged = saved_work(tab)
  match underway {
    :typing_a_time | :picking | :tying => tab.press("enter")
    :undoing => tab.press_in("File", "ctrl+z")
    :redoing => tab.press_in("File", "ctrl+shift+z")
    :marking => tab.click("Mark anyway")
    :taking_back => tab.click("Take it back")
  }

  expect saved_work(tab) == damaged
}
