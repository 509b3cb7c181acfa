import test_tabs { css, open_tab }

with test_tabs

test "a first visit shows the sample courtyard, with its rows laid" {
  tab = open_tab("/")
  expect tab.count(css(".carpet")) > 20
  expect tab.texts(css(".corner-name")) == ["A", "B", "C", "D", "E", "F"]
}
