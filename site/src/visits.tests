// Steps and questions that the page's tests share.
import json
import test_tabs { BrowserTab, css, open_blank_tab }
import ./planning/courtyard { Courtyard }

// Opens the page as someone who drew this courtyard last time.
pub fn open_with(yard: Courtyard) -> BrowserTab {
  tab = open_blank_tab()
  tab.store(:local, "courtyard", json.encode(yard))
  tab.visit("/")
  tab
}

pub fn enter(tab: BrowserTab, field: Str, text: Str) {
  tab.type(field, text)
  tab.press("enter")
}

pub fn total(tab: BrowserTab) -> Text { tab.texts(css(".total")).join("") }

pub fn saved(tab: BrowserTab) -> Courtyard {
  text = tab.stored(:local, "courtyard") else panic("a courtyard has been saved")
  courtyard.read(text) else panic("what's saved can be read")
}
