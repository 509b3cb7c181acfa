import test_tabs { BrowserTab, css }
import ../planning/courtyard
import ../planning/sample
import ../planning/sketches { hall, pillar, six_row_hall }
import ../visits { enter, open_with, saved }

with test_tabs

// Presses the mouse on the target, and expects that none of the controls moves until it's released.
fn press_steadily(tab: BrowserTab, target: Str, within: Literal = ".side") {
  controls = css("{within} :is(input, select, button, summary)")
  tab.hover(target)
  before = tab.bounding_boxes(controls)
  tab.pointer_down()
  during = tab.bounding_boxes(controls)
  expect during.size == before.size

  // A button shrinks a little round its middle while it's pressed.
  for i, box in during {
    expect (box.x + box.width / 2.0).is_near(before[i].x + before[i].width / 2.0, 0.1)
    expect (box.y + box.height / 2.0).is_near(before[i].y + before[i].height / 2.0, 0.1)
  }

  tab.pointer_up()
}

fn open_tall(yard: courtyard.Courtyard) -> BrowserTab {
  tab = open_with(yard)
  tab.resize(1280, 1800)
  tab
}

test "nothing moves under a press, whichever field's complaint comes or goes" {
  set_time_limit(180s)
  (part, fields) = each(
    ("Door 1", ["From corner C", "Width"]),
    ("Men's area 1", ["Corner 1 across", "Corner 4 down"]),
    ("Pillar 1", ["Qibla, from north", "Row depth"]),
  )

  tab = open_tall(hall([pillar(200, 300)]))
  tab.type("Selected", part)
  for field in fields {
    // It comes as the field is left, and goes as it's pressed again.
    tab.type(field, "999")
    press_steadily(tab, css("summary"))
    expect tab.count(css(".side [role=alert]")) == 1
    press_steadily(tab, field)
    expect tab.count(css(".side [role=alert]")) == 0

    // It also goes as a corrected figure is left.
    enter(tab, field, "999")
    expect tab.count(css(".side [role=alert]")) == 1
    tab.type(field, "1")
    press_steadily(tab, css("summary"))
    expect tab.count(css(".side [role=alert]")) == 0
  }
}

test "nothing moves under a press when an allowed figure changes the notes above" {
  tab = open_tall(sample.ministry())
  tab.type("Selected", "Door 1")
  tab.type("Width", "2.2")
  press_steadily(tab, css(".inspector .tick input"))
  expect saved(tab).items[3] is :door(door) and door.width == 2200 and not door.is_exit
  expect not tab.is_visible("Start your own")
}

test "nothing moves under a press when a limit changes what's said about the slide and the exits" {
  set_time_limit(120s)
  tab = open_tall(six_row_hall(none))
  for (figure, people) in [("10", "12 of 12"), ("9", "12 of 12"), ("", "84 people")] {
    tab.type("People per metre of exit", figure)
    press_steadily(tab, "Place width")
    expect tab.texts(css(".exits .number")) == [people]
  }
}

test "nothing moves under a press that leaves a bad figure in a form" {
  tab = open_tall(sample.ministry())
  tab.click(css("summary"))
  tab.type("Latitude", "north")
  press_steadily(tab, "Start your own")
  tab.type("Metres across", "999")
  press_steadily(tab, "Cancel", within: "dialog")
  expect tab.count(css("dialog")) == 0
}

test "a finger's tap on a tick counts, though it makes a refused width complain" {
  tab = open_tall(hall())
  tab.type("Selected", "Door 1")
  tab.type("Width", "120")
  tab.tap(css(".inspector .tick input"))
  expect tab.is_visible("Enter 0.80 to 10.00 m.")
    and not tab.is_checked(css(".inspector .tick input"))
}
