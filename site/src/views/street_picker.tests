import test_tabs { css, open_tab, wait }
import ./playing { open_street, spend_day }

with test_tabs

test "the street, the notes and the day all survive a reload in the middle of a round" {
  tab = open_street("Mangle Row")
  tab.click("Quince: food is worth 5")
  tab.click("The warm fridge")
  tab.click("Stage it at Damson")
  tab.reload()
  expect tab.is_visible("Yesterday: The warm fridge, at Damson. Quince gets the blame.")
  expect tab.texts(css(".total")) == ["is owed 30", "is owed 1"]
  expect tab.attribute("Quince: food is worth 5", "aria-pressed") == "true"
}

test "a street's record outlasts starting over" {
  tab = open_tab("/")
  tab.click("A prize rosette")
  spend_day(tab, "Send from Juniper to Marigold")
  tab.click("Patchwork quilt")
  spend_day(tab, "Send from Marigold to Juniper")
  tab.click("Start over")
  tab.click("Streets")
  expect tab.texts(css(".record"))[..2] == ["★ Peace in 2 days", "Still feuding"]
}

test "a round stops playing if another tab undoes it" {
  (first, second) = (open_tab("/"), open_tab("/"))
  first.click("Just sweep the yard today")
  wait(200ms)
  second.click("Undo")
  wait(200ms)
  expect first.texts(css(".sum")) == ["12", "9"] and first.count(css(".night")) == 0
}

test "a saved game is only followed as far as it keeps the rules" {
  tab = open_tab("/")
  tab.store(
    :local,
    "both-towers",
    `{"visits":[[1,{"deeds":[null,{"act":"goat","loser":"west"},null]}]]}`,
  )
  tab.reload()
  expect tab.is_visible("Tuesday morning")
  spend_day(tab, "Just sweep the yard today")
  expect tab.is_visible("Wednesday morning")
}

test "a street can be reached by its number, if there is one" {
  tab = open_tab("/")
  tab.click("Streets")
  tab.type("Street number", "8")
  tab.type("Street number", each("", "0", "101", "ten"))
  expect tab.is_disabled("Go")
  tab.type("Street number", "42")
  tab.click("Go")
  expect tab.is_visible("42nd Street") and tab.count(css(".deed")) == 8
}
