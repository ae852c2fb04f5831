import test_tabs { css, open_tab }

with test_tabs

test "the first aid bag's hour with nobody is shown, and can be filled from there" {
  tab = open_tab("/")
  tab.click("Follow")
  expect tab.texts(css(".journey h2, .journey .badge")) == ["Gate key", "Always in someone's hands"]
  tab.click("Follow First aid bag")
  expect tab.texts(css(".journey .badge, .journey li")) == [
    "Nobody holds it 14:00–15:00",
    "08:30 First Aid Tent Ruth Abrams holds it for 45 min",
    "09:15 First Aid Tent Grace Holloway holds it for 2 h 45 min",
    "12:00 Lock Cottage Moira Kerr holds it for 2 h",
    "14:00 Lock Cottage Nobody holds it for 1 h Unfilled",
    "15:00 First Aid Tent Leon Baptiste holds it for 2 h",
    "17:00 Walk HQ Put away",
  ]
  expect tab.texts(css("[aria-pressed=true] .leg")) == ["Ruth", "Grace", "Moira", "Nobody", "Leon"]
  expect tab.attribute(css(".leg.gap"), "style") == "left: 70%; right: 20%;"

  tab.click("Holder of First aid bag 14:00–15:00: Unfilled")
  tab.press("enter")
  expect tab.texts(css(".journey .badge")) == ["Always in someone's hands"]
  tab.click(css(".journey button", text: "Holly Vance"))
  expect tab.texts(css("main .box-day .line")).last()
    == "15:00 First Aid Tent Give First aid bag to Leon Baptiste 07700 900660"
}

test "a thing that's left lying is a gap, and the slips say to leave it and pick it up" {
  tab = open_tab("/")
  tab.click("Gate key handover 4: Gareth Bevan")
  tab.click("It's left there")
  expect tab.texts(css("main .box-day .line"))[3] == "13:00 Field Gate Leave Gate key here"
  tab.type("Slip for", "Colin Hartley")
  expect tab.texts(css("main .box-day .line")).has("16:45 Walk HQ Pick up Gate key")
  tab.click("Follow")
  expect tab.texts(css(".journey .badge")) == ["Nobody holds it 13:00–16:45"]
}
