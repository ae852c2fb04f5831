// No claim says what a view draws, so these tests carry the proved wording on to the paper.
import test_tabs { BrowserTab, css, open_tab }
import ../fete { ann, cat, gate_key, small_plan }
import ../page_helpers { enter, open_fete_stack, open_plan, store_plan }
import ../plan { Thing, Volunteer }
import ../sample
import ../typed_text { tidy }

with test_tabs

test "every line of every slip is drawn, in order" {
  set_time_limit(120s)
  wordings = wording.write_all(sample.walk)
  var lines = List<Text>()
  for i, who in wordings.keys().sorted_by(it => sample.walk.name_of(it)) {
    lines.push("No. {i + 1}")
    lines += wordings[who].map(it => tidy("{it.time} {it.label} {it.text} {it.partner} {it.phone}"))
  }

  tab = open_tab("/")
  tab.click("Issue 60")
  expect tab.texts(css("main .slip .line")) == lines
}

test "a replacement prints with its stamp and flags, and the same again if it's lost" {
  set_time_limit(120s)
  tab = open_fete_stack()
  tab.click("Mark as issued")
  tab.click("Ben drops out")
  tab.click("Slip")
  tab.type("Slip for", "Cat")
  for is_lost in [false, true] {
    if is_lost {
      tab.click("Mark this slip as issued")
      tab.reload()
      tab.type("Slip for", "Cat")
      expect tab.texts(css(".slip-status")) == ["Up to date"]
    }

    tab.set_printing(true)
    expect tab.texts(css(".line, .stamp b, .stub-name")) == [
      "No. 3",
      "Fete",
      "1 May",
      "Cat",
      "Revision 2",
      "08:00 Hall On duty until 13:00",
      "Was 12:30 Hall Get Key from Ben",
      "New 12:30 Hall Get Key from nobody yet (unfilled)",
      "13:00 Hall Leave Key here",
      "13:00 Hall Finish. Nobody relieves you",
      "No. 3 Cat Rev. 2",
      "Report to Hall by 08:00",
      "Will carry Key",
    ]
    tab.set_printing(false)
  }
}

// A style could hide this from the paper, and not from `texts`.
test "a change of capitals in the heading calls for a reprint, so it has to show" {
  set_time_limit(120s)
  tab = open_plan(small_plan())
  tab.type("Slip for", "Ann")
  for (field, kind) in [("Name of the event", "event"), ("Date", "date"), ("Name of Ann", "name")] {
    line = css("main .head-{kind}")
    width = tab.bounding_box(line).width
    tab.type(field, tab.value(field).upper_ascii())
    tab.press("tab")
    expect tab.bounding_box(line).width > width
  }
}

test "the number is large, and clear of the name and the revision, on any screen and on paper" {
  set_time_limit(300s)
  tab = open_tab("/")
  tab.type("Slip for", "Margaret Okafor")
  if each(false, true) {
    tab.click("Mark this slip as issued")
    tab.type("Date", "Sunday")
  }

  for (width, is_printing) in [(390, false), (1100, false), (1600, false), (718, true)] {
    tab.resize(width, 900)
    tab.set_printing(is_printing)
    expect tab.texts(css(".number")) == ["No. 36", "No. 36"]
    [top, on_stub] = tab.bounding_boxes(css(".number")) else panic("there are two")
    expect top.height >= 30.0 and on_stub.height >= 20.0
    for other in tab.bounding_boxes(css(".titles, .stamp, .stub-name :not(.number)")) {
      expect not top.overlaps(other) and not on_stub.overlaps(other)
    }

    [name] = tab.bounding_boxes(css(".stub-name .name")) else panic("there's one")
    expect name.x > on_stub.x and name.y < on_stub.y + on_stub.height
  }
}

// The page's text is in order even when what's drawn isn't, so this goes by where things are. If a
// name's direction runs on into a phone, the phone is drawn backwards and to the left of the name.
fn expect_each_phone_after_its_name(tab: BrowserTab) {
  for is_printing in [false, true] {
    tab.set_printing(is_printing)
    names = tab.bounding_boxes(css(".box-day .words b"))
    phones = tab.bounding_boxes(css(".box-day .words small"))
    expect names.size == phones.size and tab.texts(css(".words small:dir(rtl)")).is_empty()
    for i, name in names { expect phones[i].x > name.x + name.width }
  }

  tab.set_printing(false)
}

test "a phone follows a name in Arabic or Hebrew, on the screen and on paper" {
  set_time_limit(120s)
  tab = open_tab("/")
  tab.resize(1800, 900)
  enter(tab, "Phone of Gareth Bevan", "+44 7700 900127")
  enter(tab, "Name of Gareth Bevan", "דוד כהן")
  tab.type("Search the volunteers", "Tom Ashworth")
  enter(tab, "Name of Tom Ashworth", "محمد علي")
  words = tab.texts(css("main .box-day .words"))
  expect words.has("Get Gate key from محمد علي 07700 900101")
  expect words.has("Relieved by דוד כהן +44 7700 900127")
  expect_each_phone_after_its_name(tab)
}

test "no name can turn a phone around, in today's lines or the struck ones" {
  set_time_limit(300s)
  tab = open_tab("/")
  tab.resize(2400, 900)
  store_plan(tab, small_plan())
  tab.type("Slip for", "Ben")

  // A name that's copied from a contacts app can have marks that set a direction and never end it.
  names = [
    "Ann",
    "山田",
    "علي",
    "Ann כהן",
    "علي 2",
    "(דוד)",
    "Ann\u{200f}",
    "\u{202b}Ann",
    "\u{202e}Ann",
    "\u{2067}علي",
  ]
  phones = ["07700 900101", "+44 (0)20 7946-0001 ext 4", "בית 555 0123"]
  for i, name in names {
    var plan = small_plan()
    plan.set_thing(gate_key, Thing { name })
    for k, who in [ann, cat] {
      plan.set_volunteer(who, Volunteer { name, phone: phones[(i + k) % phones.size] })
    }

    store_plan(tab, plan)
    expect_each_phone_after_its_name(tab)
    tab.click("Mark this slip as issued")
  }
}
