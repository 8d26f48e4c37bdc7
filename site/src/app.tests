import test_tabs { css, open_tab }

with test_tabs

test "each tower hangs out what it believes it's owed" {
  tab = open_tab("/")
  expect tab.texts(css(".bedsheet text")) == ["We are owed", "12", "We are owed", "9"]
}
