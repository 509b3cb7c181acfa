import json
import test_tabs { css }
import ../planning/courtyard { Courtyard }
import ../planning/sketches { at, exit, hall, pillar }
import ../visits { drag_across, open_with, point_at, saved, click_at, total }

with test_tabs

test "the rows follow a pillar while it's dragged, and it's saved only when it's dropped" {
  tab = open_with(hall([pillar(500, 300, 10)]))
  expect total(tab) == "28 places"
  point_at(tab, 500, 300)
  tab.pointer_down()
  point_at(tab, 990, 60)
  expect total(tab) == "70 places" and saved(tab) == hall([pillar(500, 300, 10)])
  tab.pointer_up()
  expect saved(tab) == hall([pillar(990, 60, 10)])
  tab.press("ctrl+z")
  expect total(tab) == "28 places"
}

test "Escape, an Undo and another tab's change each end a drag without saving it" {
  way = each(0..3)
  tab = open_with(hall([pillar(800, 300)]))
  drag_across(tab, (800, 300), (800, 200))
  point_at(tab, 800, 200)
  tab.pointer_down()
  point_at(tab, 200, 200)
  match way {
    0 => tab.press("escape")
    1 => tab.press("ctrl+z")
    else => tab.store(:local, "courtyard", json.encode(hall()))
  }

  point_at(tab, 200, 300)
  tab.pointer_up()
  expect saved(tab) == [hall([pillar(800, 200)]), hall([pillar(800, 300)]), hall()][way]
}

test "a touch that's interrupted, or that becomes a pinch, moves nothing" {
  tab = open_with(hall([pillar(500, 300, 10)]))
  tab.finger_down(css(".plan"), 5000.0, 3000.0)
  tab.finger_move(css(".plan"), 9900.0, 600.0)
  expect total(tab) == "70 places"
  tab.cancel_touch()
  expect total(tab) == "28 places"

  tab.finger_down(css(".plan"), 5000.0, 3000.0)
  tab.finger_move(css(".plan"), 9900.0, 600.0)
  tab.finger_down(css(".plan"), 2000.0, 3000.0, finger: 2)
  tab.finger_up(2)
  tab.finger_up()
  expect total(tab) == "28 places" and tab.is_disabled("Undo")
}

test "a corner can't be dropped where the walls would cross" {
  tab = open_with(hall())
  drag_across(tab, (0, 0), (1040, 300))
  expect tab.is_visible("The walls have to go round the courtyard without crossing or touching.")
  expect saved(tab) == hall() and total(tab) == "70 places"
}

test "dragging the middle of a selected wall adds a corner" {
  tab = open_with(hall())
  click_at(tab, 1000, 100)
  drag_across(tab, (1000, 300), (1040, 300))
  expect saved(tab).corners == [at(0, 0), at(1000, 0), at(1040, 300), at(1000, 600), at(0, 600)]
}

test "a door slides along the walls" {
  tab = open_with(hall())
  drag_across(tab, (500, 600), (980, 200))
  expect saved(tab).items[0].points() == [at(1000, 200)]

  // The aisle now leads nowhere. Only the 3.1 m between it and the door's landing has a way out.
  expect total(tab) == "5 places"
}

test "an aisle's end is dragged by its handle" {
  tab = open_with(hall())
  click_at(tab, 500, 300)
  drag_across(tab, (500, 0), (500, 290))
  expect saved(tab).items[1].points() == [at(500, 600), at(500, 290)]

  // The front row is cut off, and so are both halves of the second, which the aisle's tip splits.
  expect total(tab) == "42 places" and tab.count(css(".cut-off")) == 3
}

test "the arrow keys nudge what's selected as one step, and Delete removes it" {
  tab = open_with(hall([pillar(800, 300)]))
  click_at(tab, 800, 300)
  for key in ["right", "right", "up"] { tab.press(key) }
  expect saved(tab) == hall([pillar(820, 290)])
  tab.press("delete")
  tab.press("delete")
  expect saved(tab) == hall()
  tab.click("Undo")
  tab.click("Undo")
  expect saved(tab) == hall([pillar(800, 300)])
}

test "a door stays in its wall when a corner is added to it" {
  long_hall = Courtyard { ..courtyard.rectangle(20_000, 4000), items: [exit(1200, 400)] }
  tab = open_with(long_hall)
  click_at(tab, 300, 400)
  drag_across(tab, (1000, 400), (1000, 1000))
  tab.type("Selected", "Door 1")
  expect saved(tab).corners[3] == at(1000, 1000) and tab.is_visible("From corner C")
}

test "the arrow keys move a door along its wall, and no further than its end" {
  tab = open_with(hall())
  click_at(tab, 540, 600)
  for _ in 0..35 { tab.press("up") }
  expect saved(tab) == hall() and tab.is_disabled("Undo")
  for _ in 0..50 { tab.press("right") }
  tab.press("left")
  expect tab.value("From corner C") == "0.10"
}
