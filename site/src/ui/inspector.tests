import test_tabs { css, role }
import ../editing/grips
import ../editing/parts
import ../planning/sketches { at, back_rows_for_women, hall, pillar, six_row_hall }
import ../visits { click_at, enter, open_with, saved, total }

with test_tabs

test "a wall's length is typed, and shown on the plan" {
  tab = open_with(hall())
  click_at(tab, 200, 0)
  expect tab.value("Selected") == "Wall A–B" and tab.value("Length") == "10.00"
  enter(tab, "Length", "18")
  expect tab.texts(css(".wall-length")) == ["18.00 m", "10.00 m", "10.00 m", "6.00 m"]
}

test "a door is measured from its wall's first corner, and can be closed" {
  tab = open_with(hall())
  tab.type("Selected", "Door 1")
  expect tab.value("From corner C") == "4.40"
  enter(tab, "Width", "2")
  enter(tab, "From corner C", "4")
  expect saved(tab).items[0] == :door(Door { at: at(500, 600), width: 2000 })
  enter(tab, "From corner C", "9")
  expect tab.is_visible("Enter 0.00 to 8.00 m.")
  tab.click("People can leave by this door")
  expect total(tab) == "0 places" and tab.count(css(".doorway.exit")) == 0
}

test "a door is put in another wall without the pointer" {
  tab = open_with(hall())
  tab.type("Selected", "Door 1")
  tab.type("In", "Wall B–C")
  expect saved(tab).items[0].points() == [at(1000, 300)] and tab.value("From corner B") == "2.40"
}

test "an aisle is widened, and the imam is moved" {
  tab = open_with(hall())
  tab.type("Selected", "Aisle 1")
  enter(tab, "Width", "2")
  expect total(tab) == "60 places"
  tab.type("Selected", "Imam")
  enter(tab, "Down", "1.2")
  expect total(tab) == "48 places"
}

test "a position that would cross the walls is refused, and the field goes back" {
  tab = open_with(hall())
  tab.type("Selected", "Corner A")
  enter(tab, "Down", "9")
  expect tab.is_visible("The walls have to go round the courtyard without crossing or touching.")
  expect tab.value("Down") == "0.00" and saved(tab) == hall()
}

test "an area is given to another group, and keeps at least three corners" {
  tab = open_with(hall())
  click_at(tab, 800, 300)
  tab.type("For", "Women")
  expect tab.texts(css(".tally dd")) == ["0", "70", "0"]
  tab.click("Remove corner 2")
  expect saved(tab).items[2].points() == [at(0, 0), at(1000, 600), at(0, 600)]
  expect tab.is_disabled("Remove corner 1")
}

test "a half-entered width goes to the pillar that it was typed for, and not to the next one" {
  tab = open_with(hall([pillar(200, 300), pillar(800, 300)]))
  click_at(tab, 200, 300)
  tab.type("Width", "0.9")
  click_at(tab, 800, 300)
  expect saved(tab) == hall([pillar(200, 300, 90), pillar(800, 300)])
  tab.click("Remove Pillar 2")
  expect saved(tab) == hall([pillar(200, 300, 90)]) and tab.value("Selected") == ""
}

test "Delete in a field doesn't remove what's selected" {
  tab = open_with(hall([pillar(200, 300)]))
  click_at(tab, 200, 300)
  tab.press_in("Width", "delete")
  expect saved(tab).items.size == 4
}

test "a half-entered width isn't lost when a finger taps something else" {
  tab = open_with(hall([pillar(200, 300), pillar(800, 300)]))
  click_at(tab, 200, 300)
  tab.type("Width", "0.9")
  tab.finger_down(css(".plan"), 8000.0, 3000.0)
  tab.finger_up()
  expect saved(tab) == hall([pillar(200, 300, 90), pillar(800, 300)])
}

test "an L-shaped courtyard can be made without the pointer" {
  tab = open_with(hall())
  for (wall, across, down) in [("Wall A–B", "7", "0"), ("Wall B–C", "7", "2")] {
    tab.type("Selected", wall)
    tab.press_in("Add a corner", "enter")
    expect tab.is_focused("Selected")
    enter(tab, "Down", down)
    enter(tab, "Across", across)
  }

  tab.type("Selected", "Corner D")
  enter(tab, "Down", "2")
  expect saved(tab).corners
    == [at(0, 0), at(700, 0), at(700, 200), at(1000, 200), at(1000, 600), at(0, 600)]
}

test "the focus stays on an area's group while it's changed" {
  tab = open_with(hall())
  tab.type("Selected", "Men's area 1")
  tab.focus("For")
  tab.type("For", "Women")
  expect tab.value("Selected") == "Women's area 1" and tab.is_focused("For")
}

test "each handle that adds a corner has a button that does the same" {
  set_time_limit(120s)
  tab = open_with(hall())
  for part in parts.all(hall()) {
    for handle in grips.handles(hall(), part) {
      :new_corner(index) = handle.hold else continue
      tab.type("Selected", part.name_in(hall()))
      button = if part is :wall(_) { "Add a corner" } else { "Add a corner after {index + 1}" }
      tab.press_in(button, "enter")
      expect saved(tab) == handle.dragged(hall(), handle.at, 0.0) and saved(tab) != hall()
      tab.click("Undo")
    }
  }
}

test "a click on a tick counts, though it makes a refused width complain" {
  tab = open_with(hall())
  tab.type("Selected", "Door 1")
  tab.type("Width", "120")
  tab.hover(css(".inspector .tick input"))
  tab.pointer_down()
  tab.pointer_up()
  expect tab.is_visible("Enter 0.80 to 10.00 m.") and tab.value("Width") == "1.20"
  expect not tab.is_checked(css(".inspector .tick input")) and total(tab) == "0 places"
}

test "a group can be unticked at an exit, but not the last one" {
  tab = open_with(six_row_hall(none, [back_rows_for_women()]))
  tab.type("Selected", "Door 1")
  expect tab.texts(css(".inspector .ticks :is(legend, label)"))
    == ["Who leaves by it", "Men", "Women", "Chairs"]
  expect tab.count(css(".inspector .ticks input:checked")) == 3
  tab.click(role(:checkbox, "Women"))
  expect total(tab) == "56 places" and not tab.is_disabled(role(:checkbox, "Men"))
  tab.click(role(:checkbox, "Chairs"))
  expect tab.is_disabled(role(:checkbox, "Men")) and tab.is_checked(role(:checkbox, "Men"))
  expect saved(tab) == six_row_hall(none, [back_rows_for_women()], [:men])
  tab.click("Undo")
  tab.click("Undo")
  expect total(tab) == "84 places"
}

test "a door keeps its ticks when it's changed, and only shows them while it's an exit" {
  tab = open_with(six_row_hall(none, [], [:women]))
  tab.type("Selected", "Door 1")
  tab.click("People can leave by this door")
  expect tab.count(css(".inspector .ticks")) == 0
  enter(tab, "Width", "1.6")
  tab.click("People can leave by this door")
  expect tab.texts(css(".inspector .ticks label:has(:checked)")) == ["Women"]
}

test "an aisle may be 80 cm wide, but not 79" {
  tab = open_with(six_row_hall(none))
  tab.type("Selected", "Aisle 1")
  enter(tab, "Width", "0.79")
  expect tab.is_visible("Enter 0.80 to 10.00 m.") and saved(tab) == six_row_hall(none)
  enter(tab, "Width", "0.80")
  expect saved(tab).items[1] is :aisle(it) and it.width == 800 and total(tab) == "84 places"
}
