import test_tabs { css, open_tab }
import ./playing { go_to, open_place, open_with_wrong_notes, spend_day, wrong_guesses }

with test_tabs

test "the first street's standards are known, and can't be changed" {
  tab = open_tab("/")
  expect tab.texts(css(".scale [aria-pressed=true]")) == ["3", "4", "1", "5", "4", "3", "4", "1"]
  expect tab.is_disabled("Marigold: sleep is worth 1")
  expect tab.texts(css(".fit")) == ["6 of 6 entries fit", "6 of 6 entries fit"]
}

test "a chronicle marks the entries that a guess fits, and those that it doesn't" {
  tab = open_place("Mangle Row")
  tab.click("Damson: food is worth 2")

  // The beet balloons get no mark, since laundry is still blank.
  expect tab.texts(css("#tower-west .check"))
    == ["✗ notes say 14", "✗ notes say 4", "✗ notes say 16", "✓ fits", "✓ fits"]

  tab.click("Damson: food is worth 1")
  tab.click("Damson: laundry is worth 1")
  expect tab.texts(css(".fit")) == ["6 of 6 entries fit", "2 of 6 entries fit"]

  // A second press rubs a guess out.
  tab.click("Damson: food is worth 1")
  expect tab.texts(css("#tower-west .fit")) == ["3 of 6 entries fit"]
}

test "a forecast follows wrong notes, and the day follows the truth" {
  tab = open_with_wrong_notes()
  tab.click("Dumpling soup")
  expect tab.texts(css(".way.side-west dd"))
    == ["is owed 20", "Beet balloons", "owes 1", "owes 1", "none", "is owed 4"]

  spend_day(tab, "Send from Damson to Quince")
  expect tab.texts(css(".report dd"))
    == ["is owed 17", "A box of mice", "is owed 17", "is owed 5", "Hoisted bloomers", "is owed 19"]
}

test "there's no forecast while any one note is blank" {
  tab = open_with_wrong_notes()
  tab.click("A prize rosette")
  expect tab.count(css(".outcome")) == 2
  tab.click(wrong_guesses[each(0..4)])
  expect tab.count(css(".outcome")) == 0
}

test "sweeping has no forecast while any one note is blank, and still takes one press" {
  tab = open_with_wrong_notes()
  expect tab.count(css(".sweep .outcome")) == 1
  tab.click(wrong_guesses[each(0..4)])
  expect tab.count(css(".sweep .outcome")) == 0
  spend_day(tab, "Just sweep the yard today")
  expect tab.is_visible("Tuesday morning") and tab.count(css(".sweep .outcome")) == 0
}

test "the cards are priced by the notes, however wrong" {
  tab = open_with_wrong_notes()
  expect tab.texts(css(".worth.side-west"))
    == ["Damson: 14", "Damson: 20", "Damson: 6", "Damson: 9", "Damson: 15"]
  expect tab.texts(css(".worth.side-east"))
    == ["Quince: 13", "Quince: 4", "Quince: 15", "Quince: 17", "Quince: 3"]
}

test "notes outlast undoing, starting over and a visit to another street" {
  tab = open_with_wrong_notes()
  spend_day(tab, "Just sweep the yard today")
  tab.click(each("Undo", "Start over"))
  for street in ["Starch Street", "Mangle Row"] {
    go_to(tab, street)
    expect tab.count(css(".scale [aria-pressed=true]"))
      == if street == "Mangle Row" { 8 } else { 0 }
  }

  for guess in wrong_guesses { expect tab.attribute(guess, "aria-pressed") == "true" }
}
