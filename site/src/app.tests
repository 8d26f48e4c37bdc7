import test_tabs { css, open_tab }
import ./views/playing { go_to, spend_day }

with test_tabs

test "each tower hangs out what it believes it's owed" {
  tab = open_tab("/")
  expect tab.texts(css(".bedsheet text")) == ["We are owed", "12", "We are owed", "9"]
  expect tab.attribute(css(".yard"), "aria-label")
    == "Marigold says it is owed 12. Juniper says it is owed 9."
}

test "both chronicles list the same incidents, each at its own tower's value" {
  tab = open_tab("/")
  headings: List<Text> = [
    "2026 The hungry goat",
    "2026 Ring and run",
    "2011 Beet balloons",
    "1994 Hoisted bloomers",
    "1979 The rooster",
    "1967 The warm fridge",
  ]
  expect tab.texts(css("#tower-west .entry h3")) == headings
  expect tab.texts(css("#tower-east .entry h3")) == headings
  expect tab.texts(css("#tower-west .points")) == ["+17", "−6", "−9", "+11", "−16", "+15"]
  expect tab.texts(css("#tower-east .points")) == ["−16", "+8", "+17", "−6", "+19", "−13"]
  expect tab.texts(css(".total")) == ["is owed 12", "is owed 9"]
}

test "each chronicle tells and draws an incident its own way" {
  tab = open_tab("/")
  expect tab.texts(css(".entry:nth-child(3) .amount"))
    == ["4 laundry", "1 pride", "4 laundry", "1 pride"]
  expect tab.texts(css(".entry:nth-child(3) .telling"))
    == ["We added a splash of color.", "Every sheet we own, the color of borscht."]
  expect tab.count(css(".entry:nth-child(3) [data-act=beets]")) == 2
  expect tab.attribute(css("#tower-west .entry:nth-child(3) .subject"), "transform")
    == "translate(56 38) scale(0.66)"
  expect tab.attribute(css("#tower-east .entry:nth-child(3) .subject"), "transform")
    == "translate(56 38) scale(0.98)"
}

test "the first game in README.md goes as it says" {
  tab = open_tab("/")
  tab.click("A prize rosette")
  expect tab.texts(css("[aria-pressed=true] .worth")) == ["Marigold: 20", "Juniper: 4"]
  spend_day(tab, "Send from Juniper to Marigold")
  expect tab.texts(css(".report dd"))
    == ["owes 8", "none", "is owed 6", "is owed 13", "Midnight tuba", "is even"]

  tab.click("Patchwork quilt")
  expect tab.texts(css("[aria-pressed=true] .worth")) == ["Marigold: 9", "Juniper: 20"]
  expect tab.texts(css(".way.side-west dd"))
    == ["is owed 15", "The rooster", "owes 1", "owes 20", "none", "owes 1"]
  spend_day(tab, "Send from Marigold to Juniper")
  expect tab.texts(css(".entry:first-child .points")) == ["−16", "+19"]
  expect tab.texts(css(".desk h2, .score, .total")) == [
    "Both accounts are closed.",
    "Peace took 2 days. Nobody could do it sooner.",
    "owes 1",
    "owes 1",
  ]
}

test "on a phone, the page fits, and it scrolls to the choice and then to the yard" {
  tab = open_tab("/")
  tab.resize(360, 640)
  go_to(tab, "Wringer Road")
  tab.click("The warm fridge")
  expect not tab.overflows_horizontally(css("html"))
  expect tab.bounding_box("Stage it at Thistle").y < 600.0
  tab.click("Stage it at Thistle")
  expect tab.bounding_box(css(".picture")).y > -1.0
}

test "nothing that's pressed at random breaks the page" {
  set_time_limit(120s)
  open_tab("/").run_random_steps(100)
}
