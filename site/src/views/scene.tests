import test_tabs { BrowserTab, css, open_tab, wait }
import ./playing { begin_day, deed, open_place, play_days, spend_day, two_day_peace }
import ../rules/plans { plan_for }
import ../rules/streets { named_streets }

with test_tabs

test "the picture, the bedsheets and the chronicles keep in step through a round" {
  tab = open_tab("/")
  tab.click("A prize rosette")
  tab.click("Send from Juniper to Marigold")
  expect tab.count(css(".basket.at-west [data-act=rosette]")) == 1
  expect tab.texts(css(".sum")) == ["12", "9"] and tab.count(css(".entry")) == 12

  wait(1300ms)
  expect tab.texts(css(".impact.at-west")) == ["Ooh!"]
  expect tab.texts(css(".bedsheet text")) == ["Fine, we owe", "8", "We are owed", "13"]
  expect tab.count(css(".entry")) == 14

  wait(1100ms)
  expect tab.count(css(".night .missile.at-west [data-act=tuba]")) == 1
  expect tab.texts(css(".tale"))
    == ["Juniper feels owed 13. Its nearest revenge is worth 13: Midnight tuba."]

  wait(1400ms)
  expect tab.texts(css(".impact.at-west")) == ["Parp!"]
  expect tab.texts(css(".sum")) == ["6", "0"] and tab.count(css(".entry")) == 16

  wait(1500ms)
  expect tab.count(css(".night, .impact")) == 0 and tab.is_visible("Tuesday morning")
}

// A tower has seven residents.
fn expect_moods(tab: BrowserTab, west: Str, east: Str) {
  expect tab.count(css(".yard > .side-west .resident.mood-{west}")) == 7
  expect tab.count(css(".yard > .side-east .resident.mood-{east}")) == 7
}

test "a tower's residents look cross while it's owed 14, and furious when it's owed more" {
  tab = open_tab("/")
  play_days(tab, [none])
  expect tab.texts(css(".total")) == ["is owed 14", "is owed 30"]
  expect_moods(tab, "cross", "furious")
}

test "a tower's residents look content while it owes 1, and furious when it's owed 15" {
  tab = open_place("Weathervane Avenue")
  play_days(tab, [deed(:pipe, :east), deed(:soup, :west)])
  expect tab.texts(css(".total")) == ["owes 1", "is owed 15"]
  expect_moods(tab, "content", "furious")
}

test "a mishap lands on its victim" {
  tab = open_place("Mangle Row")
  tab.click("The fallen sign")
  tab.click("Stage it at Quince")
  expect tab.count(css(".caretaker.to-east")) == 1
  wait(1300ms)
  expect tab.texts(css(".impact.at-east")) == ["Clang!"]
}

test "skipping ahead, or picking the next card, loses nothing" {
  tab = open_tab("/")
  tab.click("A prize rosette")
  tab.click("Send from Juniper to Marigold")
  tab.click(each("Skip ahead", "Patchwork quilt"))
  expect tab.texts(css(".sum")) == ["6", "0"]
  wait(1300ms)
  expect tab.texts(css(".sum")) == ["6", "0"] and tab.count(css(".impact")) == 0
}

test "a round goes on behind the handbook, but Streets skips to the next morning" {
  (button, shown): (Str, List<Text>) = each(
    ("Rules", ["Monday night", "is owed 12", "is owed 9"]),
    ("Streets", ["Tuesday morning", "is owed 14", "is owed 30"]),
  )
  tab = open_tab("/")
  begin_day(tab, none)
  tab.click(button)
  expect tab.count(css("dialog")) == 1 and tab.texts(css(".desk h2, .total")) == shown
}

test "a round that's undone partway through goes no further" {
  tab = open_tab("/")
  tab.click("Just sweep the yard today")
  expect tab.count(css(".missile")) == 2
  tab.click("Undo")
  wait(1500ms)
  expect tab.texts(css(".sum")) == ["12", "9"] and tab.count(css(".night, .impact")) == 0
}

test "at peace the accounts are stamped, the horns are rubbed out and supper is served" {
  tab = open_tab("/")
  tab.click("A prize rosette")
  spend_day(tab, "Send from Juniper to Marigold")
  tab.click("Patchwork quilt")
  tab.click("Send from Marigold to Juniper")
  expect tab.count(css(".stamp, .supper")) == 0 and tab.count(css(".horns")) == 16
  wait(6s)
  expect tab.count(css(".stamp, .supper")) == 3 and tab.count(css(".horns")) == 0
}

test "the cat's button doesn't give away a peace before the deed has landed" {
  tab = open_tab("/")
  play_days(tab, two_day_peace[..1])
  begin_day(tab, two_day_peace[1])
  expect tab.texts(css(".total")) == ["is owed 6", "is even"]
  tab.click("Ask the cat")
  expect tab.texts(css(".hint h2")) == ["There's nothing left to settle."]
}

fn shows_no_early_peace(tab: BrowserTab) -> Bool {
  signs = tab.count(css("header button:disabled, .stamp, .supper, .ending"))
    + tab.count(css(".record"), showing: "Peace")
  signs == 0 or tab.count(css(".picture .bedsheet.settled")) == 2
}

test "nothing tells of peace until both bedsheets do, whatever is opened during the last round" {
  set_time_limit(120s)
  street = named_streets[each(0..3)]
  plan = plan_for(street)
  tab = open_place(street.name)
  tab.set_frame_rate(4)
  play_days(tab, plan[..plan.size - 1])

  button = each(none, some("Rules"), some("Streets"), some("Ask the cat"))
  always(
    () => shows_no_early_peace(tab),
    () => {
      begin_day(tab, plan[plan.size - 1])
      if button is some(label) { tab.click(label) }
      wait(6s)
    },
  )

  expect tab.count(css("header button:disabled, .stamp, .supper, .ending")) == 5
}
