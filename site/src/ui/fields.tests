import test_tabs { BrowserTab, css, wait }
import ../planning/sketches { barrier, pillar, six_row_hall }
import ../visits { enter, open_with, saved }

with test_tabs

const limit_field = "People per metre of exit"
const qibla_field = "Qibla, from north"

type Route = click | print

fn go_to_the_sheet(tab: BrowserTab, route: Route) {
  match route {
    :click => tab.click("Marking sheet")
    :print => for is_printing in [true, false] { tab.set_printing(is_printing) }
  }
}

fn has_notice(tab: BrowserTab, words: Str) -> Bool {
  tab.texts(css("[role=alert]")).any(notice => notice.contains(words))
}

test "a figure that's refused on the way to the sheet gets a notice, which stays to be read" {
  set_time_limit(180s)
  route = each(Route.click, Route.print)
  for (field, text, notice) in [
    (limit_field, "42.5", "People per metre of exit: Enter a whole number from 10 to 500."),
    (qibla_field, "-65", "Qibla, from north: Enter 0 to 360 degrees."),
    (qibla_field, "295°", "Qibla, from north: "),
  ] {
    tab = open_with(six_row_hall(none))
    tab.set_frame_rate(1)
    tab.type(field, text)
    go_to_the_sheet(tab, route)
    wait(1m)
    expect tab.texts(css(".summary strong")) == ["84 places"] and saved(tab) == six_row_hall(none)
    expect has_notice(tab, notice)
    tab.close()
  }
}

test "an allowed figure is used on the way to the sheet without Enter, and has no notice" {
  route = each(Route.click, Route.print)
  tab = open_with(six_row_hall(none))
  enter(tab, limit_field, "42.5")
  tab.type(limit_field, "42")
  go_to_the_sheet(tab, route)
  expect tab.texts(css(".summary strong")) == ["49 places"] and tab.count(css("[role=alert]")) == 0
}

// The fields are found on the page, so one that's added later is tried too.
fn expect_a_notice_from_each(tab: BrowserTab, part: Str, within: Literal) {
  before = saved(tab)
  fields = "{within} label:has(input:not([type=checkbox]))"
  open_fields(tab, part)
  for label in tab.texts(css(fields)) {
    field = css(fields, text: label)
    for (text, route) in [("-99999", Route.click), ("-99999", Route.print), ("5°", Route.print)] {
      tab.click(field)
      name = tab.name_of(css("input:focus"))
      tab.type(css("input:focus"), text)
      go_to_the_sheet(tab, route)
      expect has_notice(tab, "{name}: Enter ") and saved(tab) == before
      tab.click("Plan")
      open_fields(tab, part)
    }
  }
}

fn open_fields(tab: BrowserTab, part: Str) {
  tab.type("Selected", part)
  tab.click(css("summary"))
}

test "every field gets a notice that names it, for a figure that's out of range or can't be read" {
  set_time_limit(15m)
  tab = open_with(six_row_hall(none, [pillar(200, 300), barrier(700, 300, 900, 300)]))
  expect_a_notice_from_each(tab, "Imam", ".side")
  for part in ["Wall A–B", "Door 1", "Pillar 1", "Barrier 1", "Aisle 1", "Men's area 1"] {
    expect_a_notice_from_each(tab, part, ".inspector")
  }
}

test "a figure that would spoil the drawing gets a notice on the way to the sheet" {
  tab = open_with(six_row_hall(none))
  tab.type("Selected", "Corner A")
  tab.type("Across", "12")
  go_to_the_sheet(tab, each(Route.click, Route.print))
  expect saved(tab) == six_row_hall(none)
    and has_notice(tab, "Across: The walls have to go round the courtyard without crossing")
}

test "a refused figure gets a notice when its field goes because something else is selected" {
  tab = open_with(six_row_hall(none))
  tab.type("Selected", "Aisle 1")
  tab.type("Width", each("120", "1.2 m"))
  if each(false, true) {
    tab.finger_down(css(".plan"), 2000.0, 3000.0)
    tab.finger_up()
  } else {
    visits.click_at(tab, 200, 300)
  }

  expect tab.value("Selected") == "Men's area 1" and tab.is_visible("Width: Enter 0.80 to 10.00 m.")
}

test "a notice comes even if the field had the focus again, and goes on the way back to the plan" {
  tab = open_with(six_row_hall(none))
  tab.type(qibla_field, "-65")
  tab.press("tab")
  tab.focus(qibla_field)
  go_to_the_sheet(tab, :print)
  expect has_notice(tab, "Qibla, from north: Enter 0 to 360 degrees.")
  tab.click("Plan")
  expect not has_notice(tab, qibla_field)
  tab.click("Marking sheet")
  expect not has_notice(tab, qibla_field)
}

test "a refused figure has no notice once the old one is typed again, or one is set from the map" {
  tab = open_with(six_row_hall(none))
  enter(tab, "Row depth", "120")
  tab.type("Row depth", "1.20")
  enter(tab, qibla_field, "-65")
  tab.click(css("summary"))
  tab.type("Latitude", "-6.1754")
  enter(tab, "Longitude", "106.8272")
  tab.click("Marking sheet")
  expect saved(tab).qibla == 2951 and tab.count(css("[role=alert]")) == 0
}

test "no notice is printed over the sheet" {
  tab = open_with(six_row_hall(none))
  tab.type("Selected", "Corner A")
  enter(tab, "Down", "9")
  tab.type(qibla_field, "295°")
  tab.click("Marking sheet")
  expect has_notice(tab, "Qibla, from north") and tab.screen().contains("The walls have to")
  tab.set_printing(true)
  expect not tab.screen().contains("Qibla, from north") and not tab.screen().contains("The walls")
}

test "a notice gives the complaint that was made, though the field's bounds have changed since" {
  tab = open_with(six_row_hall(none))
  tab.type("Selected", "Door 1")
  enter(tab, "From corner C", "9")
  enter(tab, "Width", "2")
  tab.click("Marking sheet")
  expect has_notice(tab, "From corner C: Enter 0.00 to 8.80 m.")
}

test "a complaint stays while the next figure is typed, and text that isn't a number gets none" {
  tab = open_with(six_row_hall(none))
  complaints = css(".side label [role=alert]")
  enter(tab, "Row depth", "deep")
  expect tab.count(complaints) == 0
  enter(tab, "Row depth", "120")
  tab.press("backspace")
  expect tab.texts(complaints) == ["Enter 0.90 to 2.00 m."]
}
