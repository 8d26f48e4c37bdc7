// What Streets says of the player's records.
import test_tabs { BrowserTab, css, open_tab }
import ./playing { deed, play_days }

with test_tabs

fn tile(number: Int) -> Text { css(".tile:nth-child({number - 6})") }

test "in a new game every street is still feuding, and a tile goes to its street" {
  tab = open_tab("/")
  tab.click("Streets")
  expect tab.texts(css(".postcard .record")) == List.filled(6, Text("Still feuding"))
  expect tab.texts(css(".tile")) == List.filled_by(94, i => "{i + 7}")
  expect tab.count(css(".tile.feuding")) == 94
  expect tab.texts(css(".tally")) == ["0 of 100 streets at peace, 0 with a star."]

  tab.click("42nd Street: Still feuding")
  expect tab.count(css("dialog")) == 0 and tab.is_visible("42nd Street")
  expect tab.attribute(css(".yard"), "aria-label")
    == "Juniper says it is owed 16. Marigold says it is owed 13."
}

test "a numbered street shows its record, and then its star, after starting over and a reload" {
  tab = open_tab("/")
  tab.click("Streets")
  tab.type("Street number", "8")
  tab.click("Go")
  (shirts, washer, soup) = (deed(:ironing, :west), deed(:washer, :west), deed(:soup, :east))
  play_days(tab, [deed(:rosette, :east), shirts, deed(:souffle, :east), washer, soup])
  tab.click("Streets")
  expect tab.name_of(css("dialog [aria-current=true]")) == "8th Street: Peace in 5 days. Try for 3."
  expect tab.texts(css(".tile.settled small")) == ["5 days"] and tab.count(css(".starred")) == 0
  expect tab.texts(css(".tally")) == ["1 of 100 streets at peace, 0 with a star."]

  tab.click("Close")
  tab.click("Start over")
  play_days(tab, [shirts, washer, soup])
  tab.click("Start over")
  tab.reload()
  expect tab.count(css(".warning")) == 0
  tab.click("Streets")
  expect tab.name_of(tile(8)) == "8th Street: ★ Peace in 3 days"
  expect tab.texts(css(".tile.starred small")) == ["★ 3 days"]
  expect tab.texts(css(".tally")) == ["1 of 100 streets at peace, 1 with a star."]
}
