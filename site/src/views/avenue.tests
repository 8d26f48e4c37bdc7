// What the page says of an avenue's rules, on Weathervane Avenue.
import test_tabs { BrowserTab, css, open_tab, wait }
import ./playing { begin_day, crossed_out, deed, open_place, pencil, play_days, way_to }

with test_tabs

fn open_avenue() -> BrowserTab { open_place("Weathervane Avenue") }

// These are the west's dusk, revenge and dawn, and then the east's.
fn report(tab: BrowserTab) -> Text { tab.texts(css(".report dd")).join(", ") }

test "the fifth avenue opens with nothing known or spent, and the cat knows the way" {
  tab = open_avenue()
  expect tab.texts(css(".dossier h2, .total"))
    == ["Hollyhock", "is owed 11", "Larkspur", "is owed 18"]
  expect tab.is_visible("Peace can be made here in 5 days.")
  expect tab.count(css(".scale [aria-pressed=true]")) == 0
  history = tab.texts(css("#tower-west .title"))
  expect history.count(title => title == "Smoked kippers") == 2
  expect history.count(title => title == "A box of mice") == 1
  expect crossed_out(tab).is_empty()

  tab.click("Ask the cat")
  tab.click("What should I do?")
  expect tab.texts(css(".hint h2, .secret"))
    == ["Peace is 5 days away.", "The burst pipe: Stage it at Larkspur."]
}

test "a week that uses both outings, the rain and the wind earns a star" {
  tab = open_avenue()
  for (move, outcome) in [
    (deed(:pipe, :east), "owes 4, none, owes 4, is owed 24, too busy, is owed 24"),
    (deed(:soup, :west), "owes 1, none, owes 1, is owed 15, out tonight, is owed 15"),
    (deed(:breakfast, :west), "is owed 11, out tonight, is owed 11, owes 3, none, owes 3"),
    (deed(:alarm, :west), "is owed 20, too busy, is owed 20, owes 12, none, owes 12"),
  ] {
    play_days(tab, [move])
    expect report(tab) == outcome
  }

  begin_day(tab, deed(:ironing, :east))
  wait(2400ms)
  expect tab.texts(css(".tale"))
    == ["Hollyhock feels owed 4. Its nearest unspent revenge is worth 5: The stolen pie."]
  wait(4s)
  expect tab.texts(css(".desk h2, .total")) == ["Both accounts are closed.", "owes 1", "is even"]

  tab.click("Start over")
  tab.reload()
  tab.click("Streets")
  expect tab.name_of(way_to("Weathervane Avenue")) == "Weathervane Avenue: ★ Peace in 5 days"
  expect tab.is_visible("1 of 12 avenues at peace, 1 with a star.")
  expect tab.is_visible("0 of 100 streets at peace, 0 with a star.")
}

test "a week of sweeping ends with nothing left, and trying again gives it all back" {
  tab = open_avenue()
  for night in [
    ["A box of mice", "is owed 23", "Fireworks", "is owed 22"],
    ["The rooster", "is owed 10", "out tonight", "is owed 37"],
    ["out tonight", "is owed 27", "A one-star review", "is owed 21"],
    ["The hungry goat", "is owed 34", "The limerick", "is owed 23"],
    ["The stolen pie", "is owed 42", "Smoked kippers", "is owed 25"],
    ["Salted sugar", "is owed 50", "Hoisted bloomers", "is owed 26"],
    ["nothing left", "is owed 50", "nothing left", "is owed 26"],
  ] {
    play_days(tab, [none])
    expect tab.texts(css(".report dd:not([aria-label='At dusk'])")).join(", ") == night.join(", ")
  }

  expect tab.is_visible("The week is over, and the feud isn't.") and crossed_out(tab).size == 10
  tab.click(each("Try the week again", "Start over"))
  expect crossed_out(tab).is_empty()
}

test "a way that the weather forbids is disabled, with the reason in place of its forecast" {
  tab = open_avenue()
  has_notes = each(false, true)
  if has_notes {
    for tower in ["Hollyhock", "Larkspur"] { pencil(tab, tower, [1, 2, 3, 4]) }
  }

  (eastward, westward) = ("Send from Hollyhock to Larkspur", "Send from Larkspur to Hollyhock")

  play_days(tab, [none, none, none])
  tab.click("Dumpling soup")
  expect tab.is_disabled(eastward) and tab.is_disabled(westward)
  expect tab.texts(css(".way p")) == List.filled(2, Text("No favor can be sent in the rain."))
  expect tab.count(css(".outcome")) == 0
  tab.click("The burst pipe")
  expect not tab.is_disabled("Stage it at Hollyhock")
    and not tab.is_disabled("Stage it at Larkspur")

  tab.click("The burst pipe")
  play_days(tab, [none])
  tab.click("Dumpling soup")
  expect tab.is_disabled(eastward) and not tab.is_disabled(westward)
  expect tab.texts(css(".way.side-west p"))
    == ["The wind blows from Larkspur to Hollyhock today, and no favor can go against it."]
  expect tab.count(css(".outcome")) == if has_notes { 1 } else { 0 }
}

fn heading_of(tab: BrowserTab, card: Str) -> Text {
  tab.click(card)
  heading = tab.texts(css(".rule")).join("")
  tab.click(card)
  heading
}

test "a favor's heading says who will send it in today's weather, and a mishap's never changes" {
  tab = open_avenue()
  play_days(tab, [none, none])
  for favor_rule in [
    "Either tower will send a favor if you ask.",
    "No tower will send a favor today.",
    "Only Larkspur will send a favor today.",
  ] {
    expect heading_of(tab, "Dumpling soup") == "Dumpling soup. {favor_rule}"
    expect heading_of(tab, "The burst pipe")
      == "The burst pipe. The victim blames the other tower, but is too busy to strike tonight."
    play_days(tab, [none])
  }
}

test "a favor's heading names the west tower in a west wind, and both on a street" {
  (place, heading) = each(
    ("Windmill Avenue", "A prize rosette. Only Teasel will send a favor today."),
    ("Peg Lane", "A prize rosette. Either tower will send a favor if you ask."),
  )
  expect heading_of(open_place(place), "A prize rosette") == heading
}

test "revenges are crossed out once they land, through a reload, until they're undone" {
  tab = open_avenue()
  begin_day(tab, none)
  expect tab.count(css(".missile")) == 2 and crossed_out(tab).is_empty()
  wait(1500ms)
  expect crossed_out(tab) == ["A box of mice", "Fireworks"]
  tab.reload()
  expect crossed_out(tab) == ["A box of mice", "Fireworks"]
  tab.click("Ask the cat")
  expect tab.is_visible("There's no way to peace from here.")
  tab.click("Thanks, cat")

  tab.click("Undo")
  expect crossed_out(tab).is_empty()
  play_days(tab, [deed(:rosette, :east)])
  expect crossed_out(tab) == ["Fireworks"]
  expect tab.texts(css(".total")) == ["is owed 22", "is owed 9"]
}

test "a tower that's both busy and out is reported as too busy" {
  tab = open_avenue()
  play_days(tab, [none, deed(:pipe, :east)])
  expect report(tab) == "is owed 8, The hungry goat, is even, is owed 28, too busy, is owed 41"
}

test "a forecast passes over a spent revenge, and follows the notes where they're wrong" {
  tab = open_avenue()
  play_days(tab, [none])
  pencil(tab, "Hollyhock", [3, 3, 4, 3])
  pencil(tab, "Larkspur", [3, 3, 1, 2])
  expect tab.texts(css(".sweep dd")).join(", ")
    == "is owed 23, The hungry goat, is owed 7, is owed 22, out tonight, is owed 35"
  play_days(tab, [none])
  expect report(tab) == "is owed 23, The rooster, is owed 10, is owed 22, out tonight, is owed 37"
}

test "nothing is crossed out on a street" {
  tab = open_tab("/")
  play_days(tab, [none, none, none])
  expect crossed_out(tab).is_empty()
}

fn in_picture(tab: BrowserTab) -> List<Text> {
  parts: List<Text> = [
    ".rainfall",
    ".gusts.from-west",
    ".gusts.from-east",
    ".side-west > .door-sign",
    ".side-east > .door-sign",
  ]

  parts.filter(part => tab.count(css(".picture {part}")) > 0)
}

test "the picture has each day's weather and outing, until that day's night has been shown" {
  tab = open_avenue()
  days: List<(List<Text>, Text)> = [
    ([], "is owed 18."),
    ([".side-east > .door-sign"], "Larkspur is out tonight."),
    ([".side-west > .door-sign"], "Hollyhock is out tonight."),
    ([".rainfall"], "It's raining."),
    ([".gusts.from-east"], "The wind blows from Larkspur to Hollyhock."),
    ([".rainfall"], "It's raining."),
  ]

  for i, (parts, words) in days {
    expect in_picture(tab) == parts
    expect (tab.attribute(css(".yard"), "aria-label") else "").ends_with(words)
    begin_day(tab, none)
    expect tab.count(css(".night")) == 1 and in_picture(tab) == parts
    expect tab.count(css(".picture .figure")) == if i is 1 | 2 { 7 } else { 14 }
    wait(6s)
  }
}

test "it doesn't rain on the supper, though the almanac has rain for the next day" {
  tab = open_avenue()
  play_days(tab, [
    deed(:pipe, :east), deed(:soup, :west), deed(:breakfast, :west), deed(:alarm, :west),
    deed(:ironing, :east),
  ])
  expect tab.count(css(".supper")) == 1 and in_picture(tab).is_empty()
}

test "each of the first four avenues opens with a word on what's new there" {
  (name, advice) = each(
    ("Conjurer Avenue", "no trick works twice"),
    ("Umbrella Avenue", "No favor can be sent in the rain"),
    ("Windmill Avenue", "favors go only with the wind"),
    ("Playhouse Avenue", "A tower that's out for the night takes no revenge"),
  )
  expect open_place(name).has_text(css(".tale"), advice)
}
