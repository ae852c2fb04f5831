import test_tabs { css, open_tab }

with test_tabs

test "the page opens on the gatekeeper's slip" {
  tab = open_tab("/")
  expect tab.texts(css("main .titles .line"))
    == ["Wendle Valley Hospice Walk", "Saturday 15 May 2027", "Priya Nair"]
  expect tab.texts(css("main .box-day .line")) == [
    "10:00 Field Gate Take over from Tom Ashworth 07700 900101",
    "10:00 Field Gate On duty until 13:00",
    "10:00 Field Gate Get Gate key from Tom Ashworth 07700 900101",
    "13:00 Field Gate Give Gate key to Gareth Bevan 07700 900127",
    "13:00 Field Gate Relieved by Gareth Bevan 07700 900127",
  ]
  expect tab.texts(css("main .box-places .line"))
    == ["Field Gate The five-bar gate on Church Lane, on the verge side."]
  expect tab.texts(css("main .box-notes .label"))
    == ["Field Gate", "Gate key", "Everyone", "Any trouble"]
  expect tab.texts(css("main .stub-name, main .stub .line"))
    == ["No. 45 Priya Nair Rev. 1", "Report to Field Gate by 10:00", "Will carry Gate key"]
}

test "slips are leafed through by name, and wrap round" {
  tab = open_tab("/")
  tab.type("Slip for", "Zoe Farrow")
  tab.click("Next slip")
  expect tab.texts(css("main .head-name")) == ["Aisha Rahman"]
  tab.click("Previous slip")
  tab.click("Previous slip")
  expect tab.texts(css("main .head-name")) == ["Yuki Tanaka"]
}
