import test_tabs { css, open_tab }

with test_tabs

test "the first street's standards are known, and can't be changed" {
  tab = open_tab("/")
  expect tab.texts(css(".scale [aria-pressed=true]")) == ["3", "4", "1", "5", "4", "3", "4", "1"]
  expect tab.is_disabled("Marigold: sleep is worth 1")
  expect tab.texts(css(".fit")) == ["6 of 6 entries fit", "6 of 6 entries fit"]
}

test "a chronicle marks the entries that a guess fits, and those that it doesn't" {
  tab = open_tab("/")
  tab.click("Streets")
  tab.click("Mangle Row")
  tab.click("Damson: food is worth 2")

  // The beet balloons get no mark, since laundry is still blank.
  expect tab.texts(css("#tower-west .check"))
    == ["✗ notes say 14", "✗ notes say 4", "✗ notes say 16", "✓ fits", "✓ fits"]

  tab.click("Damson: food is worth 1")
  tab.click("Damson: laundry is worth 1")
  expect tab.texts(css(".fit")) == ["6 of 6 entries fit", "2 of 6 entries fit"]

  // A second press rubs a guess out.
  tab.click("Damson: food is worth 1")
  expect tab.texts(css("#tower-west .fit")) == ["3 of 6 entries fit"]
}

test "a tower's revenges are listed from the mildest, with what each side makes of them" {
  tab = open_tab("/")
  tab.click(css("#tower-west [role=tab]", text: "Up their sleeve"))
  expect tab.texts(css(".effect")) == [
    "Settles 6, but Juniper counts 8",
    "Settles 7, but Juniper counts 15",
    "Settles 9, but Juniper counts 17",
    "Settles 11, but Juniper counts 28",
    "Settles 16, but Juniper counts 19",
  ]
}
