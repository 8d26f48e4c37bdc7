import test_tabs { css, open_tab }

with test_tabs

test "the handbook opens, and Escape closes it" {
  tab = open_tab("/")
  tab.click("Rules")
  expect tab.is_visible("The caretaker's handbook")
  tab.press("escape")
  expect not tab.is_visible("The caretaker's handbook")
}

test "the handbook explains the lines" {
  tab = open_tab("/")
  tab.click("Rules")
  for words in ["Picked when owed 4 to 6", "Passed over for", "These lines come from your notes"] {
    expect tab.has_text(css("dialog"), words)
  }
}

test "the handbook explains the avenues' rules" {
  tab = open_tab("/")
  tab.click("Rules")
  for rule in [
    "It picks the nearest of those it has left",
    "In rain, no favor can be sent.",
    "In wind, favors go only with the wind",
    "A tower that's out takes no revenge that night",
  ] {
    expect tab.has_text(css("dialog"), rule)
  }
}
