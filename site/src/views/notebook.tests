import test_tabs { BrowserTab, css, open_tab }
import ./playing { go_to, open_place, open_sleeve, spend_day }

with test_tabs

test "the first street's standards are known, and can't be changed" {
  tab = open_tab("/")
  expect tab.texts(css(".scale [aria-pressed=true]")) == ["3", "4", "1", "5", "4", "3", "4", "1"]
  expect tab.is_disabled("Marigold: sleep is worth 1")
  expect tab.texts(css(".fit")) == ["6 of 6 entries fit", "6 of 6 entries fit"]
}

test "a chronicle marks the entries that a guess fits, and those that it doesn't" {
  tab = open_place("Mangle Row")
  tab.click("Damson: food is worth 2")

  // The beet balloons get no mark, since laundry is still blank.
  expect tab.texts(css("#tower-west .check"))
    == ["✗ notes say 14", "✗ notes say 4", "✗ notes say 16", "✓ fits", "✓ fits"]

  tab.click("Damson: food is worth 1")
  tab.click("Damson: laundry is worth 1")
  expect tab.texts(css(".fit")) == ["6 of 6 entries fit", "2 of 6 entries fit"]

  // A second press rubs a guess out.
  tab.click("Damson: food is worth 1")
  expect tab.texts(css("#tower-west .fit")) == ["3 of 6 entries fit"]
}

test "a tower's revenges are listed from the mildest, with what each side makes of them" {
  tab = open_tab("/")
  open_sleeve(tab, :west)
  expect tab.texts(css(".effect")) == [
    "Settles 6, but Juniper counts 8",
    "Settles 7, but Juniper counts 15",
    "Settles 9, but Juniper counts 17",
    "Settles 11, but Juniper counts 28",
    "Settles 16, but Juniper counts 19",
  ]
}

test "the handbook and a tower's sleeve give both rules for ties, and don't promise the milder" {
  tab = open_place("13th Street")
  expect tab.attribute(css(".yard"), "aria-label")
    == "Quince says it is owed 9. Damson says it is owed 35."

  // To Damson, Salted sugar is worth 2 as well, and Quince would have counted it as 4 and not 10.
  expect tab.texts(css("#tower-east .entry h3"))[0] == "2026 The mustache"
  expect tab.texts(css(".entry:first-child .points")) == ["+10", "−2"]

  (button, place) = each(
    (Text("Rules"), css("dialog")),
    (css("#tower-east [role=tab]", text: "Up their sleeve"), css(".how")),
  )
  tab.click(button)
  expect tab.has_text(place, "Of two that are equally near, it takes the one that it values less.")
  expect tab.has_text(
    place,
    "Of two that it values the same, it always takes the same one, and the forecast shows which.",
  )
  expect not tab.has_text(place, "milder")
}

// In truth, food and laundry are worth 1 each to Damson, and 3 each to Quince.
const wrong_guesses: List<Text> = [
  "Damson: food is worth 2",
  "Damson: laundry is worth 4",
  "Quince: food is worth 5",
  "Quince: laundry is worth 1",
]

fn open_with_wrong_notes() -> BrowserTab {
  tab = open_place("Mangle Row")
  for guess in wrong_guesses { tab.click(guess) }
  tab
}

test "a forecast follows wrong notes, and the day follows the truth" {
  tab = open_with_wrong_notes()
  tab.click("Dumpling soup")
  expect tab.texts(css(".way.side-west dd"))
    == ["is owed 20", "Beet balloons", "owes 1", "owes 1", "none", "is owed 4"]

  spend_day(tab, "Send from Damson to Quince")
  expect tab.texts(css(".report dd"))
    == ["is owed 17", "A box of mice", "is owed 17", "is owed 5", "Hoisted bloomers", "is owed 19"]
}

test "there's no forecast while any one note is blank" {
  tab = open_with_wrong_notes()
  tab.click("A prize rosette")
  expect tab.count(css(".outcome")) == 2
  tab.click(wrong_guesses[each(0..4)])
  expect tab.count(css(".outcome")) == 0
}

test "sweeping has no forecast while any one note is blank, and still takes one press" {
  tab = open_with_wrong_notes()
  expect tab.count(css(".sweep .outcome")) == 1
  tab.click(wrong_guesses[each(0..4)])
  expect tab.count(css(".sweep .outcome")) == 0
  spend_day(tab, "Just sweep the yard today")
  expect tab.is_visible("Tuesday morning") and tab.count(css(".sweep .outcome")) == 0
}

test "the cards and the revenges are priced by the notes, however wrong" {
  tab = open_with_wrong_notes()
  expect tab.texts(css(".worth.side-west"))
    == ["Damson: 14", "Damson: 20", "Damson: 6", "Damson: 9", "Damson: 15"]
  expect tab.texts(css(".worth.side-east"))
    == ["Quince: 13", "Quince: 4", "Quince: 15", "Quince: 17", "Quince: 3"]

  open_sleeve(tab, :west)
  expect tab.texts(css(".effect")) == [
    "Settles 4, but Quince counts 10",
    "Settles 12, but Quince counts 21",
    "Settles 14, but Quince counts 8",
    "Settles 16, but Quince counts 29",
    "Settles 21, but Quince counts 5",
  ]
}

test "a revenge has no price while a note that it needs is blank" {
  tab = open_place("Mangle Row")
  open_sleeve(tab, :east)
  expect tab.texts(css(".effect")) == [
    "Settles ?, but Damson counts ?",
    "Settles ?, but Damson counts ?",
    "Settles 2, but Damson counts 10",
    "Settles 6, but Damson counts 23",
    "Settles 7, but Damson counts 14",
  ]
}

test "with blank notes, the order of the revenges doesn't say which is milder" {
  tab = open_place("Starch Street")
  open_sleeve(tab, :west)

  // This is their order among the acts. To Bluebell they're worth 2, 13, 6, 23 and 11.
  expect tab.texts(css("#tower-west li h3"))
    == ["Salted sugar", "Midnight tuba", "The stolen pie", "Fireworks", "A box of mice"]
}

test "notes outlast undoing, starting over and a visit to another street" {
  tab = open_with_wrong_notes()
  spend_day(tab, "Just sweep the yard today")
  tab.click(each("Undo", "Start over"))
  for street in ["Starch Street", "Mangle Row"] {
    go_to(tab, street)
    expect tab.count(css(".scale [aria-pressed=true]"))
      == if street == "Mangle Row" { 8 } else { 0 }
  }

  for guess in wrong_guesses { expect tab.attribute(guess, "aria-pressed") == "true" }
}
