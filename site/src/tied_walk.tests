// The coordinator's own cases of things that go with a shift, on the sample walk.
import test_tabs { BrowserTab, css, open_tab }
import ./page_helpers { choices_for, enter, give, go_to, open_copy, open_issued, save_copy, tie_of }

with test_tabs

const four_replacements: List<Text> = [
  "Gareth Bevan", "Revision 2", "Jo Whitlock", "Revision 2",
  "Priya Nair", "Revision 2", "Tom Ashworth", "Revision 2",
]

fn stack(tab: BrowserTab) -> List<Text> {
  go_to(tab, "Issue")
  tab.texts(css("main .head-name, main .stamp b"))
}

// Today's lines on someone's slip that have these words.
fn lines(tab: BrowserTab, name: Str, words: Str) -> List<Text> {
  tab.click("Slip")
  tab.type("Slip for", name)
  tab.texts(css("main .line:not(.line-struck)")).filter(it => it.contains(words))
}

fn to_sort_out(tab: BrowserTab) -> List<Text> {
  go_to(tab, "To sort out")
  tab.texts(css(".vacancies h2, .vacancies li p, .warnings p"))
}

test "the key goes with its shift to Jo, in one step for Undo" {
  set_time_limit(120s)
  tab = open_issued()
  give(tab, "Field Gate shift 2: Priya Nair", "Jo Whitlock")
  expect stack(tab) == four_replacements
  expect lines(tab, "Jo Whitlock", "Gate key ")[..2] == [
    "New 10:00 Field Gate Get Gate key from Tom Ashworth 07700 900101",
    "New 13:00 Field Gate Give Gate key to Gareth Bevan 07700 900127",
  ]
  expect lines(tab, "Priya Nair", "In reserve")
    == ["New In reserve No duties yet. Stay within reach."]
  tab.click("Undo")
  expect stack(tab).is_empty() and tab.is_visible("Every slip is up to date")
}

test "each way follows its shift, and untied handovers stay where they are" {
  set_time_limit(120s)
  tab = open_issued()
  enter(tab, "Start of Field Gate shift 2", "09:30")
  expect stack(tab) == ["Priya Nair", "Revision 2", "Tom Ashworth", "Revision 2"]
  expect lines(tab, "Priya Nair", "Get Gate key")
    == ["New 09:30 Field Gate Get Gate key from Tom Ashworth 07700 900101"]
  expect lines(tab, "Tom Ashworth", "Give Gate key")
    == ["New 09:30 Field Gate Give Gate key to Priya Nair 07700 900114"]

  give(tab, "Field Gate shift 1: Tom Ashworth", "Kwame Boateng")
  expect lines(tab, "Kwame Boateng", "07:15") == [
    "New 07:15 Walk HQ Get Gate key from Margaret Okafor 07700 900140",
    "New Report to Walk HQ by 07:15",
  ]

  enter(tab, "End of Walk HQ shift 2", "17:30")
  expect lines(tab, "Colin Hartley", "Leave") == [
    "New 17:30 Walk HQ Leave Gate key here",
    "New 17:30 Walk HQ Leave Radio 1 here",
    "New 17:30 Walk HQ Leave Radio 2 here",
  ]
  expect tab.value("Time of First aid bag handover 6") == "17:00"
  expect tab.value("Time of Cash tin handover 5") == "17:00"
}

test "a shift that's moved past the next takes the key after it, with a warning" {
  set_time_limit(120s)
  tab = open_tab("/")
  enter(tab, "Start of Field Gate shift 2", "14:00")
  expect tab.is_visible("Gate key's handovers have changed order.")
    and tab.count(css(".toast")) == 1
  expect [3, 4, 5].map(n => tab.value("Time of Gate key handover {n}"))
    == ["13:00", "14:00", "16:45"]
  expect tab.texts(css("[aria-label='Gate key'] .cover"))[1..5]
    == ["Tom Ashworth", "Gareth Bevan", "Priya Nair", "Colin Hartley"]
  expect to_sort_out(tab)
    .has("Priya Nair is needed at Field Gate 14:00–17:00 and at Walk HQ 16:45.")
}

test "filling a dropout's shift fills its carrying, but filling the carrying unties it" {
  set_time_limit(120s)
  tab = open_tab("/")
  before = to_sort_out(tab)
  for button in ["Slip", "Drops out"] { tab.click(button) }
  (standing, carrying) =
    ("Stand at Field Gate 10:00–13:00", "Carry Gate key from Field Gate 10:00 to Field Gate 13:00")
  expect to_sort_out(tab)[..3] == ["Priya Nair dropped out", standing, carrying]
  give(tab, "{standing}: Unfilled", "Jo Whitlock")
  expect tab.is_visible("Gate key handover 3: Jo Whitlock") and to_sort_out(tab) == before

  tab.click("Undo")
  give(tab, "{carrying}: Unfilled", "Kwame Boateng")
  tab.click("Bring back Priya Nair")
  expect tab.is_visible("Field Gate shift 2: Priya Nair")
    and tie_of(tab, "Gate key handover 3") == "Not tied"
  enter(tab, "Start of Field Gate shift 2", "09:30")
  expect lines(tab, "Kwame Boateng", "Get Gate key")
    == ["10:00 Field Gate Get Gate key from Tom Ashworth 07700 900101"]
}

test "a stand-in, or coming back, keeps the key tied" {
  set_time_limit(120s)
  tab = open_tab("/")
  tab.click("Drops out")
  tab.click(each("Jo Whitlock stands in for Priya Nair", "Bring back Priya Nair"))
  expect tie_of(tab, "Gate key handover 3") == "As it starts: Field Gate shift 2, 10:00–13:00"
}

test "a retimed handover still goes to the shift's holder, until the shift is removed" {
  set_time_limit(120s)
  tab = open_tab("/")
  enter(tab, "Time of Gate key handover 3", "09:45")
  expect tie_of(tab, "Gate key handover 3") == "Holder only: Field Gate shift 2, 10:00–13:00"
  expect tab.value("Start of Field Gate shift 2") == "10:00"
  give(tab, "Field Gate shift 2: Priya Nair", "Jo Whitlock")
  enter(tab, "Start of Field Gate shift 2", "09:30")
  expect lines(tab, "Jo Whitlock", "Get Gate key")
    == ["09:45 Field Gate Get Gate key from Tom Ashworth 07700 900101"]

  tab.click("Remove Field Gate shift 2")
  expect tab.count(css("[aria-label='Gate key'] .duty")) == 6
  expect to_sort_out(tab)[..2]
    == ["Unfilled duties", "Carry Gate key from Field Gate 09:45 to Field Gate 13:00"]
  tab.click("Undo")
  expect tab.is_visible("Field Gate shift 2: Jo Whitlock")
  expect tab.is_visible("Gate key handover 3: Jo Whitlock")
  expect tie_of(tab, "Gate key handover 3") == "Holder only: Field Gate shift 2, 09:30–13:00"
}

test "Colin is busy for the shift that takes the radio on, and free for the one beside it" {
  set_time_limit(120s)
  (picker, choice) = each(
    ("Mill Lane Crossing shift 3: Aisha Rahman", "Colin Hartley at Walk HQ 12:00–17:00"),
    ("Mill Lane Crossing shift 4: Neil Cartwright", "Colin Hartley free then"),
  )
  tab = open_tab("/")
  tab.click(picker)
  expect choices_for(tab, "Colin Hartley") == [choice]
}

// As the page saved it before there were ties.
fn without_ties(saved: Str) -> Text {
  (start, some(rest)) = saved.cut_text(`"ties":`) else panic("the sample is tied")
  start + rest[(rest.find_bytes(`"next_id"`) else panic("that comes next"))..]
}

test "an older copy opens untied, and is tied with no reprint, for good" {
  set_time_limit(300s)
  first = open_issued()
  tab = open_copy(without_ties(save_copy(first)), "laptop")
  expect tab.count(css(".tied")) == 0
  expect stack(tab).is_empty() and tab.is_visible("Every slip is up to date")

  tab.click("Tie handovers to shifts")
  expect tab.is_visible("Tied 25 handovers.") and tab.is_visible("Every slip is up to date")
  ties = tab.texts(css(".tie"))
  expect ["As it starts", "Holder only", "As it ends"].map(
    way => ties.count(it => it.starts_with(way))
  ) == [10, 11, 4]
  expect tab.is_visible("Tie of First aid bag handover 6: Not tied")
  expect tab.is_visible("Tie of Cash tin handover 5: Not tied")
  expect ties == first.texts(css(".tie"))
  tab.click("Tie handovers to shifts")
  expect tab.is_visible("Tied 0 handovers.")

  other = open_copy(save_copy(tab), "phone")
  tab.reload()
  for reopened in [tab, other] {
    give(reopened, "Field Gate shift 2: Priya Nair", "Jo Whitlock")
    expect stack(reopened) == four_replacements
  }
}

test "on a phone, both rows still show their ties" {
  set_time_limit(120s)
  tab = open_tab("/")
  tab.resize(390, 800)
  tab.click("Plan")
  expect tab.is_visible("As it starts: Field Gate shift 2, 10:00–13:00")
  expect tab.texts(css("[aria-label='Walk HQ'] .tied-things"))
    == ["Goes with Gate key", "Goes with Gate key, Radio 1, Radio 2"]
  expect not tab.overflows_horizontally(css(".pages"))
}

test "a tied handover's own time, typed without its pm, changes nothing" {
  set_time_limit(120s)
  tab = open_issued()
  enter(tab, "Time of Gate key handover 4", "1:00")
  expect tab.value("Time of Gate key handover 4") == "13:00"
  expect tie_of(tab, "Gate key handover 4") == "As it starts: Field Gate shift 3, 13:00–16:30"
  expect tab.is_visible("Every slip is up to date")
}
