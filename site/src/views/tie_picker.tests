import test_tabs { BrowserTab, css, open_tab }
import ../fete { ann, ben, hall, plan_without_duties, gate, small_plan }
import ../page_helpers { enter, give, open_plan, open_tie }
import ../plan { Shift, Stop, Thing }

with test_tabs

const cats_shift = "Hall shift 1, 08:00–13:00"

fn tie(tab: BrowserTab, handover: Str, shift: Str, way: Way) {
  open_tie(tab, handover)
  tab.type("Shift", shift)
  tab.click(way.label)
  tab.click("Tie")
}

test "a handover can be tied in each way, and both rows say so" {
  set_time_limit(120s)
  (way, time, who) = each(
    (Way.as_it_starts, "08:00", "Cat"),
    (Way.holder_only, "10:00", "Cat"),
    (Way.as_it_ends, "13:00", "Ben"),
  )
  tab = open_plan(small_plan())
  tie(tab, "Key handover 2", "{cats_shift}, Cat", way)
  tab.reload()
  expect tab.texts(css(".tied")) == ["{way.label}: {cats_shift}"]
  expect tab.texts(css(".duty:has(.tied) .cover")) == [who]
  expect tab.value(css(".duty:has(.tied) .time")) == time
  expect tab.texts(css("[aria-label=Hall] .tied-things")) == ["Goes with Key"]
  expect tab.count(css(".tied-things")) == 1
}

test "a tie can be changed or untied, each in one step for Undo" {
  set_time_limit(120s)
  tab = open_plan(small_plan())
  tie(tab, "Key handover 1", "{cats_shift}, Cat", :holder_only)
  open_tie(tab, "Key handover 1")
  expect tab.is_checked("Holder only")
  tab.click("As it starts")
  tab.click("Tie")
  expect tab.texts(css(".tied")) == ["As it starts: {cats_shift}"]

  open_tie(tab, "Key handover 1")
  tab.click("Untie")
  expect tab.count(css(".tied, .tied-things")) == 0
  expect tab.value("Time of Key handover 1") == "08:00" and tab.is_visible("Key handover 1: Cat")

  for _ in 0..2 { tab.click("Undo") }
  expect tab.texts(css(".tied")) == ["Holder only: {cats_shift}"]
  expect tab.value("Time of Key handover 1") == "07:30"
}

test "a shift of the handover's holder is offered first" {
  tab = open_plan(small_plan())
  open_tie(tab, "Key handover 2")
  expect not tab.is_visible("Untie")
  tab.click("Tie")
  expect tab.texts(css(".tied")) == ["As it starts: Gate shift 2, 10:00–12:00"]
}

test "a new handover starts untied, and the putting away that follows it keeps its tie" {
  tab = open_plan(small_plan())
  tie(tab, "Key handover 4", "{cats_shift}, Cat", :as_it_ends)
  tab.click("Add a handover of Key")
  expect tab.texts(css(".tie"))[3..] == ["Not tied", "As it ends: {cats_shift}"]
}

test "a tie goes by the plan as it is now, whatever another tab did while it was being chosen" {
  set_time_limit(120s)
  tab = open_plan(small_plan())
  open_tie(tab, "Key handover 2")
  tab.type("Shift", "{cats_shift}, Cat")
  other = open_tab("/")
  is_removed = each(false, true)
  if is_removed {
    other.click("Remove Hall shift 1")
  } else {
    enter(other, "Start of Hall shift 1", "9")
  }

  tab.click("Tie")
  expect (other.texts(css(".tied")), other.value("Time of Key handover 2"))
    == if is_removed {
      (["As it starts: Gate shift 2, 10:00–12:00"], "10:00")
    } else {
      (["As it starts: Hall shift 1, 09:00–13:00"], "09:00")
    }
}

test "with no shifts, there's nothing to tie a handover to" {
  var plan = plan_without_duties()
  thing = plan.add_thing(Thing { name: "Key" })
  plan.add_stop(Stop { thing, time: 480, post: gate, holder: none })
  tab = open_plan(plan)
  open_tie(tab, "Key handover 1")
  expect tab.is_visible("Add a shift first, so that there's one to tie it to.")
}

test "the button leaves a handover whose holder has two shifts, which can be tied by hand" {
  set_time_limit(120s)
  var plan = plan_without_duties()
  plan.add_shift(Shift { post: gate, start: 480, end: 600, cover: :filled(ann) })
  plan.add_shift(Shift { post: hall, start: 660, end: 720, cover: :filled(ann) })
  plan.add_shift(Shift { post: gate, start: 600, end: 720, cover: :filled(ben) })
  thing = plan.add_thing(Thing { name: "Key" })
  plan.add_stop(Stop { thing, time: 450, post: hall, holder: :filled(ann) })
  plan.add_stop(Stop { thing, time: 600, post: gate, holder: :filled(ben) })
  plan.add_stop(Stop { thing, time: 720, post: gate, holder: none })
  tab = open_plan(plan)
  tab.click("Tie handovers to shifts")
  expect tab.is_visible("Tied 2 handovers.")
  expect tab.texts(css(".tie")) == [
    "Not tied",
    "As it starts: Gate shift 2, 10:00–12:00",
    "As it ends: Gate shift 2, 10:00–12:00",
  ]
  expect tab.texts(css(".tied-things")) == ["Goes with Key"]
  tab.click("Undo")
  expect tab.count(css(".tied")) == 0 and tab.is_disabled("Undo")
  tab.click("Redo")

  tab.type("Slip for", "Ann")
  tie(tab, "Key handover 1", "Gate shift 1, 08:00–10:00, Ann", :as_it_starts)
  slip = tab.texts(css("main .line"))
  expect slip.has("08:00 Gate Pick up Key")
  open_tie(tab, "Key handover 1")
  tab.click("Untie")
  expect tab.texts(css("main .line")) == slip

  give(tab, "Gate shift 1: Ann", "Cat")
  expect tab.is_visible("Gate shift 1: Cat") and tab.texts(css("main .head-name")) == ["Ann"]
  expect tab.texts(css("main .box-day .line"))[0] == "08:00 Gate Pick up Key"
}
