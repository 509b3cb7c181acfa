import test_tabs { css }
import ../geometry/plane { Point, Segment }
import ../planning/courtyard { Courtyard }
import ../planning/sketches { at, hall, pillar, wide_hall }
import ../visits { drag_across, open_with, point_at, total }

with test_tabs

test "pointing at a carpet shows its size and its way out" {
  tab = open_with(hall())
  point_at(tab, 800, 300)
  expect tab.texts(css(".hint"))
    == ["Men: 7 places on 4.20 m of carpet. The way out is 4 m, to Door 1."]
  way = tab.attribute(css(".way-out polyline"), "points") else ""
  expect way.starts_with("5600,3000 5000,3000") and way.ends_with("5000,6000")
  point_at(tab, 500, 300)
  expect tab.count(css(".way-out")) == 0
}

test "the way out that's shown goes round a pillar in the aisle" {
  tab = open_with(wide_hall(400, [pillar(500, 420, 30)]))
  expect total(tab) == "50 places" and tab.count(css(".note, .dead-end")) == 0
  point_at(tab, 800, each(60, 420))
  way = tab.attribute(css(".way-out polyline"), "points") else ""
  turns = way.words().list().map(pair => {
    [x, y] = pair.split(',').list().filter_map(it => it.to_int()) else panic("it's a point")
    Point(x, y)
  })

  expect turns.last() == at(500, 600)
  for i in 1..turns.size {
    expect Segment(turns[i - 1], turns[i]).distance_to(at(500, 420)) >= 150.0 + 375.0
  }
}

test "the plan can be zoomed and moved, and then fitted again" {
  tab = open_with(hall())
  fitted = tab.bounding_box(css(".paving"))
  tab.click("Zoom out")
  smaller = tab.bounding_box(css(".paving"))
  expect smaller.width.is_near(fitted.width / 1.5, 1.0)
  drag_across(tab, (200, 300), (300, 300))
  expect tab.bounding_box(css(".paving")).x.is_near(smaller.x + smaller.width / 10.0, 1.5)
  tab.click("Show it all")
  expect tab.bounding_box(css(".paving")) == fitted
}

test "pointing far off the plan, when it's zoomed right out, is harmless" {
  tab = open_with(Courtyard { ..hall(), qibla: 450 })
  tab.resize(3000, 2000)
  for _ in 0..16 { tab.click("Zoom out") }
  point_at(tab, 180_000, -130_000)
  expect tab.texts(css(".hint"))
    == ["Drag anything to move it. Point at a carpet to see its way out."]
}

test "a finger that's still down when the plan is put away doesn't count afterward" {
  tab = open_with(hall())
  tab.finger_down(css(".plan"), 2000.0, 3000.0, finger: 2)
  tab.click("Marking sheet")
  tab.finger_up(2)
  tab.click("Plan")
  tab.finger_down(css(".plan"), 5000.0, 3000.0)
  tab.finger_up()
  expect tab.value("Selected") == "Aisle 1"
}

test "with nothing selected, the arrow keys move the view" {
  tab = open_with(hall())
  before = tab.bounding_box(css(".paving"))
  for key in ["right", "right", "up"] { tab.press_in(css(".plan"), key) }
  after = tab.bounding_box(css(".paving"))
  expect after.x.is_near(before.x - 100.0, 1.0) and after.y.is_near(before.y + 50.0, 1.0)
  expect tab.is_disabled("Undo")
}

test "each carpet's way out can be seen without the pointer" {
  tab = open_with(hall())
  var starts = List<Text>()
  for key in ["n", "n", "n", "shift+n", "shift+n", "shift+n"] {
    tab.press(key)
    way = tab.attribute(css(".way-out polyline"), "points") else ""
    starts.push(way.cut(' ').0)
  }

  expect starts == ["4400,600", "5600,600", "4400,1800", "5600,600", "4400,600", "5600,5400"]
  expect tab.has_text(css(".hint"), "to Door 1.")
  tab.press("escape")
  expect tab.count(css(".way-out")) == 0
}
