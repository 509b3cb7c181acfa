import test_tabs { css }
import ../planning/sketches { hall }
import ../visits { drag_across, open_with, point_at }

with test_tabs

test "pointing at a carpet shows its size and its way out" {
  tab = open_with(hall())
  point_at(tab, 800, 300)
  expect tab.texts(css(".hint"))
    == ["Men: 7 places on 4.20 m of carpet. The way out is 4 m, to Door 1."]
  way = tab.attribute(css(".way-out polyline"), "points") else ""
  expect way.starts_with("5600,3000 5000,3000") and way.ends_with("5000,6000")
  point_at(tab, 500, 300)
  expect tab.count(css(".way-out")) == 0
}

test "the plan can be zoomed and moved, and then fitted again" {
  tab = open_with(hall())
  fitted = tab.bounding_box(css(".paving"))
  tab.click("Zoom out")
  smaller = tab.bounding_box(css(".paving"))
  expect smaller.width.is_near(fitted.width / 1.5, 1.0)
  drag_across(tab, (200, 300), (300, 300))
  expect tab.bounding_box(css(".paving")).x.is_near(smaller.x + smaller.width / 10.0, 1.5)
  tab.click("Show it all")
  expect tab.bounding_box(css(".paving")) == fitted
}
