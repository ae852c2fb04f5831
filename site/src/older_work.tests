// Work as the page saved it in January 2027, which has to go on opening as it did. Ann's and Ben's
// slips were printed, Ann's was marked as issued, and then "2 May" was typed as the date.
import test_tabs { css, open_tab }
import ./page_helpers { go_to, open_copy, save_copy }

with test_tabs

const plan = `{"heading":{"title":"","date":"2 May","contact":"","briefing":""},`
  + `"volunteers":[[1,{"name":"Ann","phone":""}],[2,{"name":"Ben","phone":""}]],`
  + `"posts":[],"shifts":[],"things":[],"stops":[],"dropouts":[],"left_by":{},"ties":[],`
  + `"next_id":3}`

const in_reserve = `{"kind":"report","time":"","label":"In reserve",`
  + `"text":"No duties yet. Stay within reach.","partner":"","phone":""}`

const anns_slip = `[{"kind":"number","time":"","label":"No.","text":"1","partner":"","phone":""},`
  + `{"kind":"name","time":"","label":"","text":"Ann","partner":"","phone":""},`
  + in_reserve
  + "]"

const bens_slip = `[{"kind":"number","time":"","label":"No.","text":"2","partner":"","phone":""},`
  + `{"kind":"name","time":"","label":"","text":"Ben","partner":"","phone":""},`
  + in_reserve
  + "]"

const issued =
  `{"copies":[[1,{"revision":1,"at":"2027-03-01T09:00:00.000252Z","lines":` + anns_slip + "}]]}"

const printed =
  `{"wordings":[[1,` + anns_slip + "],[2," + bens_slip + `]],"revisions":[[1,1],[2,1]]}`

const saved_copy = `{"plan":` + plan + `,"issued":` + issued + `,"printed":` + printed + "}"

test "older work opens with its record and its prints, from a copy or from the browser" {
  set_time_limit(120s)
  is_from_copy = each(true, false)
  tab = if is_from_copy { open_copy(saved_copy, "laptop") } else { open_tab("/") }
  if not is_from_copy {
    tab.store(:unsent, "plan", plan)
    tab.store(:unsent, "issued", issued)
    tab.store(:local, "printed", printed)
    tab.reload()
  }

  expect save_copy(tab) == saved_copy and tab.downloads()[0].name == "Duty slips.json"
  go_to(tab, "Issue")
  expect tab.texts(css(".summary h2")) == ["1 replacement and 1 new slip to print"]
  tab.click("Mark as issued")
  expect tab.is_visible("2 slips are new or changed since you last printed")
  tab.click("Cancel")
  tab.type("Date", "")
  tab.click("Mark as issued")
  expect tab.is_visible("Marked 1 slip as issued.") and not tab.is_visible("Mark anyway")
}
