import test_tabs { BrowserTab, css, wait }
import ../planning/sketches { long_hall }
import ../visits { enter, open_with, saved }

with test_tabs

const limit = "People per metre of exit"
const qibla = "Qibla, from north"

type Route = click | print

fn go_to_the_sheet(tab: BrowserTab, route: Route) {
  match route {
    :click => tab.click("Marking sheet")
    :print => for is_printing in [true, false] { tab.set_printing(is_printing) }
  }
}

fn has_notice(tab: BrowserTab, words: Str) -> Bool {
  tab.texts(css("[role=alert]")).any(notice => notice.contains(words))
}

test "a figure that's refused on the way to the sheet gets a notice, which stays to be read" {
  set_time_limit(180s)
  route = each(Route.click, Route.print)
  for (field, text, notice) in [
    (limit, "42.5", "People per metre of exit: Enter a whole number from 10 to 500."),
    (qibla, "-65", "Qibla, from north: Enter 0 to 360 degrees."),
    (qibla, "295°", "Qibla, from north: "),
  ] {
    tab = open_with(long_hall(none))
    tab.set_frame_rate(1)
    tab.type(field, text)
    go_to_the_sheet(tab, route)
    wait(1m)
    expect tab.texts(css(".summary strong")) == ["84 places"] and saved(tab) == long_hall(none)
    expect has_notice(tab, notice)
    tab.close()
  }
}

test "one that's allowed is used without Enter, and has no notice" {
  route = each(Route.click, Route.print)
  tab = open_with(long_hall(none))
  enter(tab, limit, "42.5")
  tab.type(limit, "42")
  go_to_the_sheet(tab, route)
  expect tab.texts(css(".summary strong")) == ["49 places"] and tab.count(css("[role=alert]")) == 0
}
