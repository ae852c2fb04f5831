import test_tabs { css, open_tab }
import ../fete { small_plan }
import ../page_helpers { enter, give, open_plan, tie_of }
import ../plan { Thing }

with test_tabs

test "moving a handover moves it on both slips" {
  tab = open_tab("/")
  enter(tab, "Time of Gate key handover 4", "1:10pm")
  tab.type("Place of Gate key handover 4", "Tea Tent")
  expect tab.texts(css("main .box-day .line"))[4]
    == "13:10 Tea Tent Give Gate key to Gareth Bevan 07700 900127"
  expect tab.texts(css("main .box-places .label")) == ["Field Gate", "Tea Tent"]
  tab.click("Show the slip for Gate key handover 4")
  expect tab.texts(css("main .box-day .line"))[2]
    == "13:10 Tea Tent Get Gate key from Priya Nair 07700 900114"
}

test "a key that arrives as it's put away is got before it's left" {
  tab = open_tab("/")
  enter(tab, "Time of Gate key handover 5", "17:00")
  tab.type("Slip for", "Colin Hartley")
  expect tab.texts(css("main .box-day .line")).filter(it => it.starts_with("17:00")) == [
    "17:00 Walk HQ Get Gate key from Gareth Bevan 07700 900127",
    "17:00 Walk HQ Leave Gate key here",
    "17:00 Walk HQ Leave Radio 1 here",
    "17:00 Walk HQ Leave Radio 2 here",
    "17:00 Walk HQ Finish. Nobody relieves you",
  ]
}

test "a key that's passed straight on is picked up before it's given" {
  tab = open_tab("/")
  enter(tab, "Time of Gate key handover 2", "07:00")
  tab.type("Slip for", "Margaret Okafor")
  expect tab.texts(css("main .box-day .line")).filter(it => it.starts_with("07:00")) == [
    "07:00 Walk HQ Pick up Gate key",
    "07:00 Walk HQ Give Gate key to Tom Ashworth 07700 900101",
    "07:00 Walk HQ On duty until 12:00",
  ]
}

test "a bag that stays with its holder is on her slip, unless she gets it in that minute" {
  set_time_limit(120s)
  tab = open_tab("/")
  give(tab, "First aid bag handover 4: Unfilled", "Moira Kerr")
  tab.type("Slip for", "Moira Kerr")
  expect tab.texts(css("main .box-day .line")).filter(it => it.starts_with("14:00")) == [
    "14:00 Lock Cottage Finish. Nobody relieves you",
    "14:00 Lock Cottage Have First aid bag with you here",
  ]
  enter(tab, "Time of First aid bag handover 4", "12:00")
  expect tab.texts(css("main .box-day .time")) == ["12:00", "12:00", "12:00", "14:00", "15:00"]
  expect not tab.has_text(css("main .box-day"), "with you here")
}

test "removing a handover joins the people on each side of it" {
  tab = open_tab("/")
  tab.click("Remove Gate key handover 4")
  expect tab.texts(css("main .box-day .line"))[4]
    == "16:45 Walk HQ Give Gate key to Colin Hartley 07700 900153"
}

test "a new thing is picked up and put away, with later handovers in between" {
  set_time_limit(120s)
  tab = open_tab("/")
  tab.click("Add a thing")
  tab.type("Name of Unnamed thing", "Whistle")
  tab.click("Add a handover of Whistle")
  tab.click("Add a handover of Whistle")
  expect [1, 2, 3].map(n => tab.value("Time of Whistle handover {n}"))
    == ["07:00", "12:00", "17:00"]
  give(tab, "Whistle handover 2: Unfilled", "Priya")
  expect tab.texts(css("main .stub .words")) == ["Field Gate by 10:00", "Gate key", "Whistle"]
  tab.click("Remove Gate key")
  expect tab.texts(css("main .stub .words")) == ["Field Gate by 10:00", "Whistle"]
}

test "a new thing that changes hands as it's put away is still put away last" {
  set_time_limit(120s)
  tab = open_tab("/")
  tab.click("Add a thing")
  tab.type("Name of Unnamed thing", "Whistle")
  tab.click("Add a handover of Whistle")
  tab.click("Add a handover of Whistle")
  give(tab, "Whistle handover 2: Unfilled", "Priya")
  enter(tab, "Time of Whistle handover 2", "17:00")
  expect tab.texts(css("main .box-day .words"))[5..]
    == ["Get Whistle from nobody yet (unfilled)", "Leave Whistle here"]
}

test "however many handovers are added and moved to the last minute, none follows the putting away" {
  set_time_limit(120s)
  (name, first_added) = each(("Key", 4), ("Tin", 1))
  var plan = small_plan()
  plan.add_thing(Thing { name: "Tin" })
  tab = open_plan(plan)
  for number in first_added..first_added + 3 {
    tab.click("Add a handover of {name}")
    expect tab.is_focused("Time of {name} handover {number}")
    enter(tab, "Time of {name} handover {number}", "13:00")
    expect tab.texts(css("[aria-label={name}] .cover"))[number - 1..] == ["Unfilled", "Left there"]
  }
}

test "a thing that's never put away gets its new handover an hour after its last" {
  set_time_limit(120s)
  tab = open_tab("/")
  for button in ["Remove Gate key handover 6", "Follow"] { tab.click(button) }
  expect tab.texts(css(".journey li")).last() == "16:45 Walk HQ Colin Hartley holds it from then on"
  tab.click("Add a handover of Gate key")
  expect tab.texts(css(".journey li")).last()
    == "17:45 Walk HQ Nobody holds it from then on Unfilled"
  expect tab.is_visible("Gate key handover 6: Unfilled")
  expect tie_of(tab, "Gate key handover 6") == "Not tied"
  expect tab.texts(css(".journey .badge")) == ["Nobody holds it from 17:45"]
}
