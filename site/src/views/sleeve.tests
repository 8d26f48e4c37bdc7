// A tower's revenges, their prices, and the line that says at what amounts it picks each one.
import test_tabs { BrowserTab, css, open_tab, wait }
import ./playing {
  begin_day, go_to, open_place, open_sleeve, open_sleeves, open_with_wrong_notes, pencil, play_days,
}
import ../rules/sides { Side }

with test_tabs

test "a tower's revenges are listed from the mildest, with what each side makes of them" {
  tab = open_tab("/")
  open_sleeve(tab, :west)
  expect tab.texts(css(".effect")) == [
    "Settles 6, but Juniper counts 8",
    "Settles 7, but Juniper counts 15",
    "Settles 9, but Juniper counts 17",
    "Settles 11, but Juniper counts 28",
    "Settles 16, but Juniper counts 19",
  ]
}

test "the revenges are priced by the notes, however wrong" {
  tab = open_with_wrong_notes()
  open_sleeve(tab, :west)
  expect tab.texts(css(".effect")) == [
    "Settles 4, but Quince counts 10",
    "Settles 12, but Quince counts 21",
    "Settles 14, but Quince counts 8",
    "Settles 16, but Quince counts 29",
    "Settles 21, but Quince counts 5",
  ]
}

test "a revenge has no price while a note that it needs is blank" {
  tab = open_place("Mangle Row")
  open_sleeve(tab, :east)
  expect tab.texts(css(".effect")) == [
    "Settles ?, but Damson counts ?",
    "Settles ?, but Damson counts ?",
    "Settles 2, but Damson counts 10",
    "Settles 6, but Damson counts 23",
    "Settles 7, but Damson counts 14",
  ]
}

test "with blank notes, the order of the revenges doesn't say which is milder" {
  tab = open_place("Starch Street")
  open_sleeve(tab, :west)

  // This is their order among the acts. To Bluebell they're worth 2, 13, 6, 23 and 11.
  expect tab.texts(css("#tower-west li h3"))
    == ["Salted sugar", "Midnight tuba", "The stolen pie", "Fireworks", "A box of mice"]
}

test "the handbook and a tower's sleeve give both rules for ties, and don't promise the milder" {
  tab = open_place("13th Street")
  expect tab.attribute(css(".yard"), "aria-label")
    == "Quince says it is owed 9. Damson says it is owed 35."

  // To Damson, Salted sugar is worth 2 as well, and Quince would have counted it as 4 and not 10.
  expect tab.texts(css("#tower-east .entry h3"))[0] == "2026 The mustache"
  expect tab.texts(css(".entry:first-child .points")) == ["+10", "−2"]

  (button, place) = each(
    (Text("Rules"), css("dialog")),
    (css("#tower-east [role=tab]", text: "Up their sleeve"), css(".how")),
  )
  tab.click(button)
  expect tab.has_text(place, "Of two that are equally near, it takes the one that it values less.")
  expect tab.has_text(
    place,
    "Of two that it values the same, it always takes the same one, and the forecast shows which.",
  )
  expect not tab.has_text(place, "milder")
}

// Each revenge's title and line, in the list's order. A bare range stands for "Picked when owed".
fn lines(tab: BrowserTab, side: Side) -> List<Text> {
  open_sleeves(tab)
  List.filled_by(5, i => {
    row = "#tower-{side.name} li:nth-child({i + 1})"
    tab.texts(css("{row} h3, {row} .picked")).join(": ").replace(": Picked when owed ", " ")
  })
}

fn open_weathervane() -> BrowserTab {
  tab = open_place("Weathervane Avenue")
  pencil(tab, "Hollyhock", [3, 1, 4, 3])
  pencil(tab, "Larkspur", [3, 3, 1, 2])
  tab
}

const hollyhock_on_monday: List<Text> = [
  "Salted sugar 1 to 3", "The stolen pie 4 to 6", "The hungry goat 7 to 9",
  "A box of mice 10 to 12", "The rooster 13 or more",
]

const hollyhock_on_tuesday: List<Text> = [
  "Salted sugar 1 to 3",
  "The stolen pie 4 to 6",
  "The hungry goat 7 to 10",
  "A box of mice spent",
  "The rooster 11 or more",
]

test "on a street, a tower does as its lines say, and neither a night nor a card changes them" {
  tab = open_tab("/")
  expect_peg_lane(tab)
  for (owed, revenge) in [("is owed 12", "Trained pigeons"), ("is owed 14", "The rooster")] {
    play_days(tab, [none])
    expect tab.texts(css(".report dd"))[..2] == [owed, revenge]
    expect_peg_lane(tab)
  }

  tab.click("A prize rosette")
  expect_peg_lane(tab)
}

fn expect_peg_lane(tab: BrowserTab) {
  expect lines(tab, :west) == [
    "Ring and run 1 to 6", "Smoked kippers 7 to 8", "Beet balloons 9 to 10",
    "Trained pigeons 11 to 13", "The rooster 14 or more",
  ]
  expect lines(tab, :east) == [
    "Hoisted bloomers 1 to 6", "The stolen pie 7 to 9", "A one-star review 10 to 12",
    "Midnight tuba 13 to 14", "The hungry goat 15 or more",
  ]
}

test "a range of one amount gives just that amount" {
  tab = open_place("Mangle Row")
  for guess in [
    "Damson: food is worth 1",
    "Damson: laundry is worth 1",
    "Quince: food is worth 3",
    "Quince: laundry is worth 3",
  ] {
    tab.click(guess)
  }

  expect lines(tab, :west) == [
    "Salted sugar 1 to 3",
    "Smoked kippers 4",
    "The hungry goat 5 to 7",
    "Beet balloons 8 to 10",
    "A box of mice 11 or more",
  ]
  expect lines(tab, :east).has("The limerick 6") and tab.is_visible("Picked when owed 6")
}

test "a revenge that's valued the same as the one that's taken is passed over for it" {
  tab = open_place("9th Street")
  pencil(tab, "Foxglove", [3, 4, 4, 3])
  pencil(tab, "Laurel", [4, 3, 1, 5])
  expect lines(tab, :east) == [
    "The odd socks 1 to 4",
    "Salted sugar 5 to 9",
    "Smoked kippers: Passed over for Salted sugar",
    "The hungry goat 10 or more",
    "Trained pigeons: Passed over for The hungry goat",
  ]
}

test "the others close over a spent revenge's amounts, through a reload, until it's given back" {
  tab = open_weathervane()
  expect lines(tab, :west) == hollyhock_on_monday
  play_days(tab, [none])
  for _ in 0..2 {
    expect lines(tab, :west) == hollyhock_on_tuesday

    // Larkspur is out tonight.
    expect lines(tab, :east) == [
      "Hoisted bloomers 1 to 5", "Smoked kippers 6 to 8", "The limerick 9 to 13",
      "A one-star review 14 or more", "Fireworks spent",
    ]
    tab.reload()
  }

  tab.click(each("Undo", "Start over"))
  expect lines(tab, :west) == hollyhock_on_monday
}

test "the lines don't change until the revenge has landed" {
  tab = open_weathervane()
  begin_day(tab, none)
  expect tab.count(css(".missile")) == 2 and lines(tab, :west) == hollyhock_on_monday
  wait(1500ms)
  expect lines(tab, :west) == hollyhock_on_tuesday
}

test "a tower's last revenge has every amount, and then there are no lines" {
  tab = open_weathervane()
  play_days(tab, [none, none, none, none, none])
  expect lines(tab, :west).has("Salted sugar 1 or more")
  expect lines(tab, :east).has("Hoisted bloomers 1 or more")
  expect tab.texts(css(".picked")) == List.filled(2, Text("Picked when owed 1 or more"))
  play_days(tab, [none])
  expect tab.count(css(".effect")) == 10 and tab.count(css(".picked")) == 0
}

test "a revenge that was passed over gets its range once the other is spent" {
  tab = open_place("Conjurer Avenue")
  pencil(tab, "Aster", [3, 1, 1, 3])
  pencil(tab, "Tansy", [1, 2, 4, 3])
  expect lines(tab, :east) == [
    "Ring and run 1 to 4",
    "Midnight tuba: Passed over for The rooster",
    "The rooster 5 to 9",
    "The limerick 10 or more",
    "Fireworks: Passed over for The limerick",
  ]
  play_days(tab, [none])
  expect lines(tab, :east).has("Midnight tuba 5 to 9")
  play_days(tab, [none])
  expect lines(tab, :east).has("Fireworks 10 or more")
}

test "the lines follow a tower's own notes however wrong, and wait until each revenge has a price" {
  tab = open_place("Mangle Row")
  open_sleeves(tab)

  // Three of Quince's revenges have prices already.
  expect tab.count(css(".effect")) == 10 and tab.count(css(".picked")) == 0

  // None of Damson's has a price without food or laundry, which are truly worth 1 each.
  tab.click("Damson: food is worth 2")
  expect tab.count(css(".picked")) == 0
  tab.click("Damson: laundry is worth 4")
  expect lines(tab, :west) == [
    "Salted sugar 1 to 8", "The hungry goat 9 to 13", "Smoked kippers 14 to 15",
    "A box of mice 16 to 18", "Beet balloons 19 or more",
  ]
  expect tab.count(css("#tower-east .picked")) == 0

  tab.click("Damson: food is worth 2")
  expect tab.count(css(".picked")) == 0
}

test "a sleeve asks for more notes just while a revenge that's left has no price" {
  tab = open_place("Weathervane Avenue")
  plea = "Fill in Hollyhock's blanks to see when each revenge is picked."
  play_days(tab, [none])
  for guess in ["food is worth 1", "laundry is worth 4", "pride is worth 3"] {
    tab.click("Hollyhock: {guess}")
  }

  open_sleeves(tab)
  expect tab.has_text(css("#tower-west .how"), plea) and tab.count(css(".picked")) == 0

  // Only the mice and the rooster need the note on sleep, and now both are spent.
  play_days(tab, [none])
  expect not tab.has_text(css("#tower-west .how"), plea)
  expect tab.texts(css(".picked"))
    == ["Picked when owed 1 to 3", "Picked when owed 4 to 6", "Picked when owed 7 or more"]
}

test "a sleeve stays open on the way to an avenue, where it tells of spending, until a reload" {
  spending = "Here it picks only from those that aren't spent."
  open_leaves = css("[role=tab][aria-selected=true]")
  tab = open_tab("/")
  open_sleeve(tab, :west)
  expect not tab.has_text(css(".how"), spending)

  go_to(tab, "Conjurer Avenue")
  expect tab.texts(css(".dossier h2")) == ["Aster", "Tansy"]
  expect tab.texts(open_leaves) == ["Up their sleeve", "Their chronicle"]
  expect tab.has_text(css("#tower-west .how"), spending) and tab.count(css(".chronicle")) == 1

  tab.reload()
  expect tab.texts(open_leaves) == ["Their chronicle", "Their chronicle"]
  expect tab.count(css(".chronicle")) == 2
}

test "the longest lines fit a phone, and the narrowest column of a wide window" {
  tab = open_place("9th Street")
  pencil(tab, "Laurel", [4, 3, 1, 5])
  open_sleeves(tab)
  tab.resize(each(320, 1180), 640)
  expect tab.is_visible("Passed over for The hungry goat")
  expect not tab.overflows_horizontally(css("html"))
  expect not tab.overflows_horizontally(css("#tower-east .pages"))
}
