import test_tabs { css, open_blank_tab, open_tab }

with test_tabs

test "a first visit shows the sample courtyard, with its rows laid" {
  tab = open_tab("/")
  expect tab.count(css(".carpet")) > 20
  expect tab.texts(css(".corner-name")) == ["A", "B", "C", "D", "E", "F"]
  tab.click("Start your own")
  expect tab.has_text(css("dialog"), "New courtyard")
}

test "both tabs fit a phone, and the plan can be drawn on with a finger" {
  tab = open_blank_tab()
  tab.add_touch_screen()
  tab.resize(360, 740)
  tab.visit("/")
  expect not tab.overflows_horizontally(css("html, .top, .side"))
  before = tab.count(css(".obstacle"))
  tab.tap("Pillar")
  tab.finger_down(css(".plan"), 20_000.0, 10_000.0)
  tab.finger_up()
  expect tab.count(css(".obstacle")) == before + 1
  tab.tap("Marking sheet")
  expect not tab.overflows_horizontally(css("html, .mode-sheet"))
}

test "the guide opens and closes" {
  tab = open_tab("/")
  tab.click("Help")
  expect tab.has_text(css("dialog"), "How to plan a courtyard")
  tab.press("escape")
  expect tab.count(css("dialog")) == 0
}

test "nothing that's clicked or typed at random breaks the page" {
  set_time_limit(180s)
  open_tab("/").run_random_steps(80)
}
