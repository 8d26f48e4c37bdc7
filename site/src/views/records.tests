// How a week's play earns a record.
import test_tabs { css, open_tab }
import ./playing {
  deed, in_streets, play_days, spend_day, sunday_peace, three_day_peace, two_day_peace, way_to,
}

with test_tabs

test "a street's record outlasts starting over" {
  tab = open_tab("/")
  tab.click("A prize rosette")
  spend_day(tab, "Send from Juniper to Marigold")
  tab.click("Patchwork quilt")
  spend_day(tab, "Send from Marigold to Juniper")
  tab.click("Start over")
  tab.click("Streets")
  expect tab.texts(css(".record"))[..2] == ["★ Peace in 2 days", "Still feuding"]
}

test "a week that's unfinished or lost sets no record" {
  tab = open_tab("/")
  play_days(tab, [none, none])
  expect in_streets(tab, ".record")[0] == "Still feuding"
  play_days(tab, [none, none, none, none, none])
  expect tab.is_visible("The week is over, and the feud isn't.")
  expect in_streets(tab, ".record")[0] == "Still feuding"
}

test "the record is the quickest peace so far, and only the quickest possible earns a star" {
  set_time_limit(120s)
  tab = open_tab("/")
  for (week, record) in [
    (sunday_peace, "Peace in 7 days. Try for 2."),
    (three_day_peace, "Peace in 3 days. Try for 2."),
    (sunday_peace, "Peace in 3 days. Try for 2."),
    (two_day_peace, "★ Peace in 2 days"),
    (three_day_peace, "★ Peace in 2 days"),
  ] {
    play_days(tab, week)
    expect in_streets(tab, ".record")[0] == record
    tab.click("Start over")
  }
}

test "a numbered street shows its record, and then its star, after starting over and a reload" {
  tab = open_tab("/")
  tab.click("Streets")
  tab.type("Street number", "8")
  tab.click("Go")
  (shirts, washer, soup) = (deed(:ironing, :west), deed(:washer, :west), deed(:soup, :east))
  play_days(tab, [deed(:rosette, :east), shirts, deed(:souffle, :east), washer, soup])
  tab.click("Streets")
  expect tab.name_of(css("dialog [aria-current=true]")) == "8th Street: Peace in 5 days. Try for 3."
  expect tab.texts(css(".tile.settled small")) == ["5 days"] and tab.count(css(".starred")) == 0
  expect tab.texts(css(".tally")) == ["1 of 100 streets at peace, 0 with a star."]

  tab.click("Close")
  tab.click("Start over")
  play_days(tab, [shirts, washer, soup])
  tab.click("Start over")
  tab.reload()
  expect tab.count(css(".warning")) == 0
  tab.click("Streets")
  expect tab.name_of(way_to("8th Street")) == "8th Street: ★ Peace in 3 days"
  expect tab.texts(css(".tile.starred small")) == ["★ 3 days"]
  expect tab.texts(css(".tally")) == ["1 of 100 streets at peace, 1 with a star."]
}
