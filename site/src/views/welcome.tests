import test_tabs { css, open_tab }

with test_tabs

test "the tips lead from the first issue to the replacements, and stay hidden once dismissed" {
  set_time_limit(120s)
  tab = open_tab("/")
  tab.click("mark the slips as issued")
  tab.click("Mark as issued")
  tab.click("Pick a slip, and press “Drops out”")
  tab.click("Drops out")
  tab.click("Choose a stand-in")
  tab.click("Lena Fischer stands in for Priya Nair")
  tab.click("See the replacements")
  expect tab.texts(css("main .head-name")) == ["Gareth Bevan", "Lena Fischer", "Tom Ashworth"]
  tab.click("Hide these tips")
  tab.reload()
  expect not tab.is_visible("Hide these tips")
}
