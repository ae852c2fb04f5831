// The steps that the page tests share.
import json
import test_tabs { BrowserTab, css, open_tab }
import ./fete { small_plan }
import ./plan { Plan }

// The page hears this as it would another tab's edit.
pub fn store_plan(tab: BrowserTab, plan: Plan) { tab.store(:unsent, "plan", json.encode(plan)) }

pub fn open_plan(plan: Plan) -> BrowserTab {
  tab = open_tab("/")
  store_plan(tab, plan)
  tab
}

// The fete, with its four new slips showing in Issue.
pub fn open_fete_stack() -> BrowserTab {
  tab = open_plan(small_plan())
  tab.click("Issue 4")
  tab
}

// The sample, with all of its slips marked as issued.
pub fn open_issued() -> BrowserTab {
  tab = open_tab("/")
  for button in ["Issue 60", "Mark as issued"] { tab.click(button) }
  tab
}

// Goes to one of the page's tabs, such as "Issue", whatever count is beside its name.
pub fn go_to(tab: BrowserTab, name: Str) { tab.click(css("[role=tab]", showing: name)) }

pub fn enter(tab: BrowserTab, field: Str, text: Str) {
  tab.type(field, text)
  tab.press("enter")
}

// Types a name in the picker that's open, and gives the choices that are left.
pub fn choices_for(tab: BrowserTab, name: Str) -> List<Text> {
  tab.type("Find or add a volunteer", name)
  tab.texts(css(".choice"))
}

// Takes the first choice for a name, in the picker that's open.
pub fn pick(tab: BrowserTab, name: Str) { enter(tab, "Find or add a volunteer", name) }

// `picker` is the duty's button, such as "Gate shift 1: Ann".
pub fn give(tab: BrowserTab, picker: Str, name: Str) {
  tab.click(picker)
  pick(tab, name)
}

pub fn add_volunteers(tab: BrowserTab, list: Str) {
  tab.type("New volunteers", list)
  tab.click("Add volunteers")
}

pub fn open_tie(tab: BrowserTab, handover: Str) {
  tab.click(css("button[aria-label^='Tie of {handover}:']"))
}

// What a handover's button says of its tie.
pub fn tie_of(tab: BrowserTab, handover: Str) -> Text {
  [text] = tab.texts(css("[aria-label^='Tie of {handover}:']")) else panic("it has one button")
  text
}

// The first two columns of the record, which has to be showing.
pub fn names_and_numbers(tab: BrowserTab) -> List<Text> {
  tab.texts(css(".record td:nth-child(-n + 2)"))
}

pub fn save_copy(tab: BrowserTab) -> Text {
  for button in ["File", "Save a copy"] { tab.click(button) }
  (tab.downloads().last() else panic("a copy was saved")).text()
}

// Opens a saved copy from the File menu, and agrees to replace the plan.
pub fn replace_with_copy(tab: BrowserTab, saved: Str) {
  tab.add_file("copy.json", "application/json", saved.bytes)
  for button in ["File", "Open a saved copy"] { tab.click(button) }
  tab.type("Choose a file", "copy.json")
  tab.click("Replace")
}

// Does that in a new tab. The browser that `open_tab` uses is called "tab".
pub fn open_copy(saved: Str, browser: Str) -> BrowserTab {
  tab = open_tab("/", browser: browser)
  replace_with_copy(tab, saved)
  tab
}
