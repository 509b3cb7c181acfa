import test_tabs { css, open_blank_tab, open_tab, role }
import ./visits { enter, total }

with test_tabs

test "a first visit shows the sample courtyard, with its rows laid" {
  tab = open_tab("/")
  expect tab.count(css(".carpet")) > 20
  expect tab.texts(css(".corner-name")) == ["A", "B", "C", "D", "E", "F"]
  tab.click("Start your own")
  expect tab.has_text(css("dialog"), "New courtyard")
}

test "the example in README.md runs as shown" {
  set_time_limit(120s)
  tab = open_tab("/")
  tab.click("Start your own")
  tab.type("Metres across", "10")
  tab.type("Metres down", "9")
  tab.type("Qibla in degrees", "0")
  tab.click("Start drawing")

  tab.click(role(:button, "Door"))
  tab.click("Add one and type its place")
  enter(tab, "Width", "1.2")
  tab.type("In", "Wall C–D")

  tab.click(role(:button, "Aisle"))
  tab.click("Add one and type its place")
  enter(tab, "Start down", "1.5")
  enter(tab, "End down", "9")

  tab.click(role(:button, "Men"))
  tab.click("Use the whole courtyard")
  expect total(tab) == "84 places" and tab.count(css(".note")) == 0

  tab.click("Marking sheet")
  expect tab.texts(css(".carpets tbody tr")).size == 12
  expect [tab.texts(css(".rows tbody tr"))[0], tab.texts(css(".carpets tbody tr"))[0]] == [
    "1 D→A 7.50 B→C 1.50 10.00 1a, 1b",
    "1a Men 7 4.20 0.20 to 4.40 A 1.51 · B 9.91 A 4.65 · D 8.70 Door 1",
  ]
}

test "both tabs fit a phone, and the plan can be drawn on with a finger" {
  tab = open_blank_tab()
  tab.add_touch_screen()
  tab.resize(360, 740)
  tab.visit("/")
  expect not tab.overflows_horizontally(css("html, .top, .side"))
  before = tab.count(css(".obstacle"))
  tab.tap("Pillar")
  tab.finger_down(css(".plan"), 20_000.0, 10_000.0)
  tab.finger_up()
  expect tab.count(css(".obstacle")) == before + 1
  tab.tap("Marking sheet")
  expect not tab.overflows_horizontally(css("html, .mode-sheet"))
}

test "the guide opens and closes" {
  tab = open_tab("/")
  tab.click("Help")
  expect tab.has_text(css("dialog"), "How to plan a courtyard")
  tab.press("escape")
  expect tab.count(css("dialog")) == 0
}

test "nothing that's clicked or typed at random breaks the page" {
  set_time_limit(180s)
  open_tab("/").run_random_steps(80)
}
