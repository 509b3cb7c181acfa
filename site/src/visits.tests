// Steps and questions that the page's tests share.
import json
import test_tabs { BrowserTab, css, open_blank_tab }
import ./planning/courtyard { Courtyard }

pub const marks_tick = "Start carpets on 10 cm marks"

// Opens the page as someone who drew this courtyard last time.
pub fn open_with(yard: Courtyard) -> BrowserTab {
  tab = open_blank_tab()
  tab.store(:local, "courtyard", json.encode(yard))
  tab.visit("/")
  tab
}

pub fn enter(tab: BrowserTab, field: Str, text: Str) {
  tab.type(field, text)
  tab.press("enter")
}

pub fn total(tab: BrowserTab) -> Text { tab.texts(css(".total")).join("") }

pub fn saved(tab: BrowserTab) -> Courtyard {
  text = tab.stored(:local, "courtyard") else panic("a courtyard has been saved")
  courtyard.read(text) else panic("what's saved can be read")
}

// 688 pixels is the width of A4, inside its margins.
pub fn print_on_a4(tab: BrowserTab) {
  tab.resize(688, 1000)
  tab.set_printing(true)
}

// These take centimetres on the plan.
pub fn point_at(tab: BrowserTab, x: Int, y: Int) {
  tab.point_at(css(".plan"), F64(x * 10), F64(y * 10))
}

pub fn click_at(tab: BrowserTab, x: Int, y: Int) {
  point_at(tab, x, y)
  tab.pointer_down()
  tab.pointer_up()
}

pub fn drag_across(tab: BrowserTab, from: (Int, Int), to: (Int, Int)) {
  point_at(tab, from.0, from.1)
  tab.pointer_down()
  point_at(tab, to.0, to.1)
  tab.pointer_up()
}
