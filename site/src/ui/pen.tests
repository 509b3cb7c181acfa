import test_tabs { BrowserTab, css, role }
import ../planning/sketches { aisle, area, at, bare_hall, barrier, exit, hall, pillar }
import ../visits { click_at, drag_across, enter, open_with, point_at, saved, total }

with test_tabs

fn use_tool(tab: BrowserTab, name: Str) { tab.click(role(:button, name)) }

test "a courtyard is drawn from bare walls to a full plan" {
  tab = open_with(bare_hall([]))
  use_tool(tab, "Door")
  click_at(tab, 502, 590)
  use_tool(tab, "Men")
  tab.click("Use the whole courtyard")
  use_tool(tab, "Aisle")
  drag_across(tab, (503, 534), (504, 21))
  expect saved(tab)
    == bare_hall([exit(500, 600, 160), area(:men, 0, 0, 1000, 600), aisle(500, 530, 500, 20)])
  expect total(tab) == "70 places"

  use_tool(tab, "Women")
  drag_across(tab, (1000, 600), (0, 360))
  expect tab.texts(css(".tally dd")) == ["42", "28", "0"]
  expect tab.value("Selected") == "Women's area 1"
}

test "walls are clicked corner by corner, and a wrong corner can be taken back" {
  tab = open_with(hall())
  use_tool(tab, "Walls")
  for (x, y) in [(0, 0), (800, 0), (300, 300)] { click_at(tab, x, y) }
  tab.press("backspace")
  click_at(tab, 800, 600)
  expect tab.texts(css(".sketch-length")) == ["8.00 m", "6.00 m"]
  click_at(tab, 200, 600)
  expect saved(tab) == hall()
  click_at(tab, 0, 0)
  expect saved(tab).corners == [at(0, 0), at(800, 0), at(800, 600), at(200, 600)]
  expect tab.attribute(role(:button, "Select"), "aria-pressed") == "true"
}

test "an outline that crosses itself is refused, and can be put right" {
  tab = open_with(hall())
  tab.press("3")
  for (x, y) in [(600, 100), (900, 100), (600, 300), (900, 300)] { click_at(tab, x, y) }
  tab.click("Finish")
  expect tab.is_visible("An area's edges can't cross or touch each other.")
  tab.click("Undo")
  tab.press_in(css(".plan"), "enter")
  expect saved(tab).items[3].points() == [at(600, 100), at(900, 100), at(600, 300)]
}

test "a double click places one pillar, and the next pillar is the same size" {
  tab = open_with(hall())
  use_tool(tab, "Pillar")
  click_at(tab, 200, 300)
  click_at(tab, 200, 300)
  enter(tab, "Width", "0.8")
  click_at(tab, 800, 300)
  expect saved(tab) == hall([pillar(200, 300, 80), pillar(800, 300, 80)])
}

test "a half-drawn line is dropped by Escape or by another tool" {
  tab = open_with(hall())
  use_tool(tab, "Barrier")
  click_at(tab, 100, 100)
  tab.press("escape")
  click_at(tab, 100, 200)
  use_tool(tab, "Aisle")
  use_tool(tab, "Barrier")
  point_at(tab, 700, 100)
  tab.pointer_down()
  point_at(tab, 900, 100)
  tab.press("escape")
  tab.pointer_up()
  expect saved(tab) == hall()

  click_at(tab, 100, 300)
  click_at(tab, 100, 300)
  click_at(tab, 300, 300)
  expect saved(tab) == hall([barrier(100, 300, 300, 300)])
}

test "the imam is placed with one click" {
  tab = open_with(hall())
  use_tool(tab, "Imam")
  click_at(tab, 300, 240)
  expect saved(tab).imam == at(300, 240) and total(tab) == "42 places"
}

test "a pillar can be added and placed without a pointer" {
  tab = open_with(hall())
  tab.press("p")
  tab.click("Add one and type its place")
  enter(tab, "Across", "2.5")
  expect saved(tab) == hall([pillar(250, 300)])
}
