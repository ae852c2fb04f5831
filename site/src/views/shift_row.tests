import test_tabs { css, open_tab }
import ../fete { bens_shift, bens_stop, small_plan }
import ../page_helpers { choices_for, enter, give, open_plan, pick, tie_of }
import ../plan { Tie }

with test_tabs

test "a shift's new times reach the slip, and its bar" {
  tab = open_tab("/")
  enter(tab, "End of Field Gate shift 2", "12.30")
  expect tab.value("End of Field Gate shift 2") == "12:30"
  expect tab.texts(css("main .box-day .line"))[3] == "12:30 Field Gate Finish. Nobody relieves you"

  // The scale runs from 07:00 to 17:00.
  expect tab.attribute(css(".on-show .bar"), "style") == "left: 30%; right: 45%;"
}

test "a time that makes no sense is turned down, and a late start moves the whole shift" {
  tab = open_tab("/")
  enter(tab, "End of Field Gate shift 2", "lunch")
  expect tab.is_visible("Write a time such as 9:30, 1415 or 2pm.")
  enter(tab, "End of Field Gate shift 2", "10")
  expect tab.is_visible("A shift has to end after it starts.")
  expect tab.value("End of Field Gate shift 2") == "13:00" and tab.is_disabled("Undo")
  enter(tab, "Start of Field Gate shift 2", "2pm")
  expect tab.value("End of Field Gate shift 2") == "17:00"
}

test "the picker offers those on the spot and in reserve first, and says where the busy are" {
  set_time_limit(120s)
  tab = open_tab("/")
  tab.click("Field Gate shift 3: Gareth Bevan")
  expect tab.texts(css(".choice"))[..2] == ["Priya Nair already there", "Jo Whitlock in reserve"]
  expect choices_for(tab, "stuart bell") == ["Stuart Bell at Car Park 13:30–16:30"]
  pick(tab, "kwa")
  expect tab.texts(css("main .box-day .words b"))[2..] == ["Kwame Boateng", "Kwame Boateng"]
  tab.click("Field Gate shift 3: Kwame Boateng")
  tab.click("Leave it unfilled")
  expect tab.texts(css("main .box-day .words b"))[3] == "nobody yet (unfilled)"
}

test "a new shift follows the last, and a new name joins the volunteers" {
  set_time_limit(120s)
  tab = open_tab("/")
  tab.click("Add a shift at Field Gate")
  give(tab, "Field Gate shift 4: Unfilled", "Una Bright")
  tab.click("Show the slip for Field Gate shift 4")
  expect tab.texts(css("main .head-name, main .box-day .line")) == [
    "Una Bright",
    "16:30 Field Gate Take over from Gareth Bevan 07700 900127",
    "16:30 Field Gate On duty until 20:00",
    "20:00 Field Gate Finish. Nobody relieves you",
  ]
  tab.click("Remove Field Gate shift 4")
  expect tab.texts(css("main .stub .line")) == ["In reserve No duties yet. Stay within reach."]
}

// At 07:30 and at 12:30 it shares a minute with another handover, and they stay as written.
test "a shift's new time is remarked on only if it puts a thing's handovers in another order" {
  set_time_limit(120s)
  (start, holders) = each(
    ("07:29", "Ben Ann Cat"),
    ("07:30", "Ann Ben Cat"),
    ("12:30", "Ann Ben Cat"),
    ("12:31", "Ann Cat Ben"),
  )
  var plan = small_plan()
  plan.tie(bens_stop, Tie { shift: bens_shift, way: :as_it_starts })
  tab = open_plan(plan)
  enter(tab, "Start of Gate shift 2", start)
  expect tab.texts(css("[aria-label=Key] .cover"))[..3].join(" ") == holders
  expect tab.is_visible("Key's handovers have changed order.") == (holders != "Ann Ben Cat")
}

test "1:30 is half past one in the afternoon, unless it's written as the night's" {
  set_time_limit(120s)
  tab = open_tab("/")
  tab.type("Slip for", "Ian Tuckett")
  for (typed, time) in [
    ("1:30", "13:30"), ("01:30", "01:30"), ("130", "13:30"), ("0130", "01:30"), ("1.30", "13:30"),
    ("1:30am", "01:30"),
  ] {
    enter(tab, "Start of Station Road shift 4", typed)
    expect tab.texts(css("main .box-day .line")).has("{time} Station Road On duty until 15:30")
  }

  enter(tab, "End of Station Road shift 4", "5:59")
  enter(tab, "Start of Field Gate shift 1", "6:00")
  tab.reload()
  expect tab.value("Start of Station Road shift 4") == "01:30"
  expect tab.value("End of Station Road shift 4") == "17:59"
  expect tab.value("Start of Field Gate shift 1") == "06:00"
}

test "a post's shifts are numbered afresh when one is removed, in their rows and in ties" {
  tab = open_tab("/")
  tab.click("Remove Field Gate shift 1")
  expect tab.value("Start of Field Gate shift 1") == "10:00"
  expect tie_of(tab, "Gate key handover 3") == "As it starts: Field Gate shift 1, 10:00–13:00"
  expect tie_of(tab, "Gate key handover 4") == "As it starts: Field Gate shift 2, 13:00–16:30"
}

test "a shift that's added after one that ends the day has the same times, and is unfilled" {
  tab = open_tab("/")
  enter(tab, "End of Field Gate shift 3", "24:00")
  tab.click("Add a shift at Field Gate")
  expect ["Start", "End"].map(it => tab.value("{it} of Field Gate shift 4")) == ["13:00", "24:00"]
  expect tab.is_visible("Field Gate shift 4: Unfilled")
}
