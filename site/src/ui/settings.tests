import test_tabs { BrowserTab, css, open_tab }
import ../planning/courtyard { Item }
import ../planning/sketches {
  aisle, area, at, bare_hall, exit, hall, off_mark_hall, on_marks, six_row_hall,
}
import ../visits { enter, marks_tick, open_with, point_at, saved, total }

with test_tabs

test "the tally counts each group" {
  tab = open_with(hall([area(:women, 0, 360, 1000, 600), area(:chairs, 500, 0, 1000, 120)]))
  expect total(tab) == "68 places"
  expect tab.texts(css(".tally dl div")) == ["Men 35", "Women 28", "Chairs 5"]
}

test "each carpet is drawn where it lies, with an arch for each place" {
  tab = open_with(hall())
  first = ".carpet:nth-child(1 of .carpet)"
  expect tab.count(css(".carpet")) == 10
  expect tab.attribute(css("{first} polygon"), "points") == "200,0 4400,0 4400,1200 200,1200"
  expect (tab.attribute(css("{first} path"), "d") else "").split('z').list().size - 1 == 7
}

test "the rows turn with the prayer direction, and back with the top of the plan" {
  tab = open_with(hall())
  enter(tab, "Qibla, from north", "180")
  expect total(tab) == "0 places"
  expect tab.attribute(css(".needle"), "transform") == "rotate(180)"
  enter(tab, "Top of the plan faces", "180")
  expect total(tab) == "70 places"
  expect tab.attribute(css(".rose"), "transform") == "rotate(-180)"
}

test "a bearing is kept to a tenth of a degree, and one that's off the compass is refused" {
  tab = open_with(hall())
  enter(tab, "Qibla, from north", "18.96")
  expect saved(tab).qibla == 190
  enter(tab, "Qibla, from north", "400")
  expect tab.is_visible("Enter 0 to 360 degrees.")
  expect tab.value("Qibla, from north") == "19"
  enter(tab, "Qibla, from north", "360")
  expect saved(tab).qibla == 0 and not tab.is_visible("Enter 0 to 360 degrees.")
}

test "the qibla can be found from a map position, once both numbers are given" {
  tab = open_with(hall())
  tab.click("Find the qibla from a map position")
  tab.type("Latitude", "51.5074")
  tab.click("Set the qibla")
  expect tab.count(css("form .danger")) == 1 and saved(tab).qibla == 0
  tab.type("Longitude", "-0.1278")
  tab.click("Set the qibla")
  expect tab.value("Qibla, from north") == "119" and tab.count(css("form .danger")) == 0
}

test "the sizes change the count" {
  tab = open_with(hall([area(:chairs, 500, 0, 1000, 600)]))
  enter(tab, "Place width", "0.55")
  expect tab.texts(css(".tally dd")) == ["40", "0", "25"]
  enter(tab, "Chair width", "1.1")
  enter(tab, "Row depth", "1.5")
  expect tab.texts(css(".tally dd")) == ["32", "0", "16"]
  tab.type("Shortest stretch", "5 places")
  expect tab.texts(css(".tally dd")) == ["32", "0", "0"]
}

test "a width that's typed in centimetres is refused" {
  tab = open_with(hall())
  enter(tab, "Place width", "60")
  expect tab.is_visible("Enter 0.45 to 1.20 m.")
  expect tab.value("Place width") == "0.60" and total(tab) == "70 places"
}

test "the rows can be slid by hand, and one Undo takes back the whole slide" {
  tab = open_with(hall())
  expect tab.texts(css(".slide p")) == ["Slid back 0 cm. That holds 14 more than the worst slide."]
  expect tab.count(css(".slide rect.best")) == 1
  tab.type("Slide in centimetres", "10")
  tab.type("Slide in centimetres", "20")
  expect total(tab) == "56 places"
  expect tab.texts(css(".slide p")) == ["Slid back 20 cm. That holds 14 fewer than the best slide."]
  expect tab.attribute(css(".slide rect.current"), "x") == "20"
  tab.click("Undo")
  expect total(tab) == "70 places" and tab.is_disabled("Undo")
  tab.click("Redo")
  tab.click("Use the best")
  expect total(tab) == "70 places" and tab.is_visible("Best of 120")
}

test "a change outlasts a reload, and another tab's change can't be undone from this one" {
  tab = open_with(hall())
  enter(tab, "Row depth", "1.5")
  tab.reload()
  expect total(tab) == "56 places"
  enter(tab, "Row depth", "2")
  other = open_tab("/")
  enter(other, "Row depth", "1")
  expect total(tab) == "84 places" and tab.is_disabled("Undo")
}

// Facing right from the middle of the right wall, the imam has the bottom of the plan on his right.
test "the imam's line and the arches face the prayer direction" {
  items: List<Item> = [exit(0, 300), aisle(0, 300, 1000, 300), area(:men, 0, 0, 1000, 600)]
  tab = open_with(Courtyard { ..bare_hall(items), imam: at(1000, 300), qibla: 900 })
  ends =
    ["x1", "y1", "x2", "y2"].map(name => tab.attribute(css(".drawing > .imam-line"), name) else "")
  expect ends.join(" ") == "10000 0 10000 6000"
  expect tab.attribute(css(".drawing .imam"), "transform") == "translate(10000 3000) rotate(90)"
  first = ".carpet:nth-child(1 of .carpet)"
  expect tab.attribute(css("{first} polygon"), "points") == "10000,0 10000,2400 8800,2400 8800,0"
  expect tab.attribute(css("{first} path"), "transform") == "translate(10000 0) rotate(90)"
}

const limit = "People per metre of exit"

test "a limit on the exits can be entered, undone and cleared" {
  tab = open_with(six_row_hall(none))
  expect tab.value(limit) == "" and total(tab) == "84 places"
  for (figure, places) in [
    ("50", 60), (" 48 ", 56), ("٥٠", 60), ("10", 12), ("500", 84), ("70", 84),
  ] {
    enter(tab, limit, figure)
    expect total(tab) == "{places} places" and tab.count(css(".side [role=alert]")) == 0
  }

  expect tab.count(css(".note")) == 0
  enter(tab, limit, "")
  expect saved(tab) == six_row_hall(none)
  tab.click("Undo")
  expect tab.value(limit) == "70" and saved(tab) == six_row_hall(70)
}

test "a limit that isn't a whole number from 10 to 500 changes nothing" {
  tab = open_with(six_row_hall(50))
  for figure in ["9", "501", "60.5", "-60", "sixty", "99999999999999999999"] {
    enter(tab, limit, figure)
    expect tab.is_visible("Enter a whole number from 10 to 500.") and tab.value(limit) == "50"
    expect saved(tab) == six_row_hall(50) and tab.is_disabled("Undo")
  }
}

test "the slide and its chart count what the exits take" {
  drawn = six_row_hall(none)
  tab = open_with(Courtyard { ..drawn, items: drawn.items[..2] + [area(:men, 0, 50, 1000, 650)] })
  for (figure, slide, range) in [
    ("", "50", "56 to 70"), ("50", "50", "56 to 60"), ("45", "0", "54 to 54"),
  ] {
    enter(tab, limit, figure)
    expect tab.value("Slide in centimetres") == slide
    expect tab.attribute(css(".slide svg"), "aria-label")
      == "From {range} places, depending on the slide"
  }
}

fn first_carpet(tab: BrowserTab) -> Text? {
  tab.attribute(css(".carpet:nth-child(1 of .carpet) polygon"), "points")
}

test "the tick for marks moves the carpets, and is undone, redone and kept" {
  (off, on) = ("130,0 4330,0 4330,1200 130,1200", "100,0 4300,0 4300,1200 100,1200")
  tab = open_with(off_mark_hall())
  expect not tab.is_checked(marks_tick) and first_carpet(tab) == off
  tab.click(marks_tick)
  expect first_carpet(tab) == on and total(tab) == "84 places"
  tab.click("Undo")
  expect not tab.is_checked(marks_tick) and first_carpet(tab) == off and tab.is_disabled("Undo")
  tab.click("Redo")
  expect tab.is_checked(marks_tick) and first_carpet(tab) == on
  tab.reload()
  expect tab.is_checked(marks_tick) and first_carpet(tab) == on
  tab.click(marks_tick)
  expect saved(tab) == off_mark_hall() and first_carpet(tab) == off
}

test "a moved carpet's way out starts at its new end" {
  tab = open_with(on_marks(off_mark_hall()))
  point_at(tab, 200, 60)
  expect tab.attribute(css(".way-out polygon"), "points") == first_carpet(tab)
  expect (tab.attribute(css(".way-out polyline"), "points") else "").starts_with(
    "4300,600 5000,600"
  )
}

test "a place's width and a row's depth may be at their bounds, but not a centimetre past them" {
  (field, refused, complaint, allowed) = each(
    ("Place width", ["0.44", "1.21"], "Enter 0.45 to 1.20 m.", [("0.45", 108), ("1.20", 36)]),
    ("Row depth", ["0.89", "2.01"], "Enter 0.90 to 2.00 m.", [("0.90", 112), ("2.00", 42)]),
  )

  tab = open_with(six_row_hall(none))
  for figure in refused {
    enter(tab, field, figure)
    expect tab.is_visible(complaint) and total(tab) == "84 places"
  }

  for (figure, places) in allowed {
    enter(tab, field, figure)
    expect not tab.is_visible(complaint) and total(tab) == "{places} places"
  }
}

fn open_with_a_map_position(latitude: Str, longitude: Str) -> BrowserTab {
  tab = open_with(six_row_hall(none))
  tab.click("Find the qibla from a map position")
  tab.type("Latitude", latitude)
  tab.type("Longitude", longitude)
  tab
}

test "a map position isn't used until the qibla is set, and only one that's off the map has a notice" {
  tab = open_with_a_map_position("51.5074", "-0.1278")
  tab.click("Marking sheet")
  expect tab.has_text(css(".basis"), "Qibla 0.0° ") and tab.count(css("[role=alert]")) == 0

  at_the_pole = open_with_a_map_position("90", "0")
  at_the_pole.click("Marking sheet")
  expect at_the_pole.texts(css("[role=alert] strong"))
    == ["Latitude: Enter a latitude between -90 and 90."]
}

test "the Kaaba's own position gets a complaint, and sets no qibla" {
  tab = open_with_a_map_position("21.4225", "39.8262")
  tab.click("Set the qibla")
  expect tab.texts(css("form [role=alert]")) == [
    "Enter a latitude between -90 and 90 and a longitude from -180 to 180, away from the Kaaba itself.",
  ]
  expect total(tab) == "84 places" and saved(tab) == six_row_hall(none)
}
