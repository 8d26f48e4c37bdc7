// What the page makes of a save that's damaged.
import test_tabs { BrowserTab, TabStorageArea, css, open_tab }
import ./views/playing { play_days }

with test_tabs

const salvaged: Text = "Part of your saved game couldn't be read. The rest has been kept."
const unreadable: Text = "Your saved game couldn't be read, so the page has opened without it."

fn open_save(save: Str, area: TabStorageArea = :unsent) -> BrowserTab {
  tab = open_tab("/")
  tab.store(area, "both-towers", save)
  tab.reload()
  tab
}

fn in_streets(tab: BrowserTab, selector: Str) -> List<Text> {
  tab.click("Streets")
  texts = tab.texts(css(selector))
  tab.click("Close")
  texts
}

const bad_note: Str = `{"street":2,"visits":[[1,{"best":2}],[2,{"best":4,"deeds":[null],"penciled":{"west":{"food":6},"east":{"food":3}}}],[3,{"best":4}]]}`

const records_beside_bad_note: List<Text> = [
  "★ Peace in 2 days",
  "Peace in 4 days. Try for 3.",
  "Peace in 4 days. Try for 3.",
]

test "a bad note costs that street's notes and nothing else, and the damaged text is kept" {
  (area, kept_as): (TabStorageArea, Str) =
    each((:unsent, "both-towers.unread"), (:local, "both-towers"))
  tab = open_save(bad_note, area)
  expect tab.texts(css(".street, .desk h2")) == ["Mangle Row", "Tuesday morning"]
  expect tab.texts(css(".warning")) == [salvaged]

  // These are sleep and pride, which Mangle Row gives as known.
  expect tab.texts(css(".scale [aria-pressed=true]")) == ["3", "5", "2", "1"]
  expect in_streets(tab, ".record")[..3] == records_beside_bad_note

  play_days(tab, [none])
  expect tab.count(css(".warning")) == 0
  tab.reload()
  expect tab.is_visible("Wednesday morning") and tab.count(css(".warning")) == 0
  expect in_streets(tab, ".record")[..3] == records_beside_bad_note
  expect tab.stored(area, kept_as) == some(Text(bad_note))
}

test "a street that doesn't exist and an act that doesn't exist cost no other part" {
  tab = open_save(
    `{"street":101,"visits":[[1,{"best":2}],[101,{"best":3}],[2,{"deeds":[{"act":"zebra","loser":"west"}],"penciled":{"west":{"food":1},"east":{}}}]]}`
  )
  expect tab.texts(css(".street, .warning")) == ["Peg Lane", salvaged]
  expect in_streets(tab, ".tally") == ["1 of 100 streets at peace, 1 with a star."]
  tab.click("Streets")
  tab.click("Mangle Row")
  expect tab.is_visible("Damson and Quince have been getting even for sixty years.")
  expect tab.attribute("Damson: food is worth 1", "aria-pressed") == "true"
}

test "a save of which nothing can be read opens a new game, and says so" {
  tab = open_save(each("not JSON", "", "[]", `{"street":101}`, `{"visits":[[101,{"best":3}]]}`))
  expect tab.texts(css(".street, .warning")) == ["Peg Lane", unreadable]
  expect in_streets(tab, ".tally") == ["0 of 100 streets at peace, 0 with a star."]
}
