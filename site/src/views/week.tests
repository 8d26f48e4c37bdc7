// The strip of weekdays under the picture, which on an avenue is the almanac.
import test_tabs { BrowserTab, css, open_tab, wait }
import ./playing { begin_day, deed, go_to, open_place, play_days }

with test_tabs

test "the days that have been played are crossed out, and no other" {
  tab = open_place("Weathervane Avenue")
  expect tab.count(css(".week .spent")) == 0
  play_days(tab, [deed(:pipe, :east), deed(:soup, :west)])
  expect tab.texts(css(".week .spent .day")) == ["Mon", "Tue"]
}

test "all seven days of the almanac can be read, from Monday until the week is over" {
  tab = open_place("Weathervane Avenue")
  for _ in 0..7 {
    expect_almanac(tab)
    begin_day(tab, none)
    expect_almanac(tab)
    wait(6s)
  }

  expect_almanac(tab)
}

fn expect_almanac(tab: BrowserTab) {
  expect tab.texts(css("[aria-label='The almanac'] li span:not(.outlook)")).join(", ")
    == "Mon, Fair, Tue, Fair, Larkspur out, Wed, Fair, Hollyhock out, Thu, Rain, Fri, Wind from Larkspur, Sat, Rain, Sun, Fair"
}

test "the first avenue's almanac is blank, and a street has none" {
  tab = open_tab("/")
  expect tab.count(css("[aria-label='The almanac'], .outlook")) == 0
  go_to(tab, "Conjurer Avenue")
  expect tab.texts(css("[aria-label='The almanac'] .outlook")) == List.filled(7, Text("Fair"))
}

// An arrow is drawn as its head and then its shaft, in a square that's 24 wide.
table Arrow | outline: Str {
  left      | "M6 8L2 12L6 16M2 12H22"
  right     | "M18 8L22 12L18 16M2 12H22"
}

test "the arrow beside a wind points to the tower that it blows toward" {
  (name, day, outlook, arrow): (Str, Int, Text, Arrow) = each(
    ("Weathervane Avenue", 5, "Wind from Larkspur", :left),
    ("Windmill Avenue", 1, "Wind from Teasel", :right),
  )
  tab = open_place(name)
  entry = ".almanac li:nth-child({day}) .outlook"
  expect tab.texts(css(entry)) == [outlook]
  expect tab.attribute(css("{entry} path"), "d") == some(Text(arrow.outline))
}

test "the fullest almanac fits a phone, and a wide window" {
  tab = open_place("Rainbow Avenue")
  tab.resize(each(320, 680, 1180), 640)
  expect not tab.overflows_horizontally(css("html"))
  expect not tab.overflows_horizontally(css(".picture"))
  for day in 1..=7 {
    expect not tab.overflows_horizontally(css(".almanac li:nth-child({day})"))
  }
}
