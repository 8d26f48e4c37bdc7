// What a tab does when another has changed the game, whether or not it has heard.
import test_tabs { BrowserTab, css, open_tab, wait }
import ./views/playing {
  crossed_out, deed, go_to, open_place, play_days, store_save, stored_save, sunday_peace,
}

with test_tabs

fn click_all(tab: BrowserTab, buttons: [Text]) {
  for button in buttons { tab.click(button) }
}

// All the things that a tab can be in the middle of, and that aren't saved.
const loose_ends: List<List<Text>> = [
  ["A prize rosette"],
  ["A prize rosette", "Send from Quince to Damson"],
  ["Ask the cat", "Check my notes"],
  ["Ask the cat", "What should I do?"],
]

const moves: List<List<Text>> = [
  ["Streets", "Starch Street: Still feuding"],
  ["Dumpling soup", "Send from Damson to Quince"],
  ["Undo"],
]

test "once another tab has moved on, a tab shows just what a new one would" {
  set_time_limit(120s)
  tab = open_place("Mangle Row")
  click_all(tab, ["The fallen sign", "Stage it at Quince", "Skip ahead"])
  begun = loose_ends[each(0..loose_ends.size)]
  click_all(tab, begun)
  click_all(open_tab("/"), moves[each(0..moves.size)])
  wait(200ms)

  fresh = open_tab("/")
  if begun[0] == "Ask the cat" { fresh.click("Ask the cat") }
  expect tab.screen() == fresh.screen()
}

test "a card stays picked while the notes are filled in, from this tab or another" {
  tab = open_place("Mangle Row")
  tab.click("A prize rosette")
  writer = if each(false, true) { open_tab("/") } else { tab }
  writer.click("Quince: food is worth 5")
  wait(200ms)
  expect tab.attribute("A prize rosette", "aria-pressed") == "true"
}

test "a round stops playing if another tab undoes it" {
  (first, second) = (open_tab("/"), open_tab("/"))
  first.click("Just sweep the yard today")
  wait(200ms)
  second.click("Undo")
  wait(200ms)
  expect first.texts(css(".sum")) == ["12", "9"] and first.count(css(".night")) == 0
}

// Another tab has just made peace on Mangle Row and penciled a note, and this one hasn't heard.
fn open_stale_tab() -> BrowserTab {
  other = open_tab("/", browser: "other")
  go_to(other, "Mangle Row")
  other.click("Damson: food is worth 1")
  play_days(other, [deed(:rosette, :east), deed(:fridge, :west), deed(:sign, :east)])

  tab = open_place("Mangle Row")
  store_save(tab, stored_save(other), is_heard: false)
  tab
}

test "a tab that's behind never erases another's record or notes" {
  tab = open_stale_tab()
  tab.click(each("Just sweep the yard today", "Quince: food is worth 5"))
  tab.reload()
  expect tab.attribute("Damson: food is worth 1", "aria-pressed") == "true"
  tab.click("Streets")
  expect tab.texts(css(".record"))[1] == "★ Peace in 3 days"
}

test "a note that's penciled in a tab that's behind leaves the other's week alone" {
  tab = open_stale_tab()
  tab.click("Quince: food is worth 5")
  tab.reload()
  expect tab.attribute("Quince: food is worth 5", "aria-pressed") == "true"
  expect tab.is_visible("Both accounts are closed.")
}

test "a move in a tab that's behind only brings it up to date, and it can then play on" {
  (tab, other) = (open_tab("/"), open_tab("/", browser: "other"))
  play_days(tab, [none])
  play_days(other, sunday_peace[..4])
  store_save(tab, stored_save(other), is_heard: false)

  tab.click(each("Just sweep the yard today", "Undo", "Start over"))
  expect tab.texts(css(".desk h2")) == ["Friday morning"]
  expect stored_save(tab) == stored_save(other)
  play_days(tab, sunday_peace[4..])
  expect tab.is_visible("Both accounts are closed.")
}

test "a tab that's behind stays on the street that the player is working on" {
  tab = open_place("Mangle Row")
  store_save(tab, `{"street":6}`, is_heard: false)
  (button, heading) = each(
    ("Just sweep the yard today", "Monday night"),
    ("Quince: food is worth 5", "Damson and Quince have been getting even for sixty years."),
  )
  tab.click(button)
  expect tab.texts(css(".street, .desk h2")) == ["Mangle Row", heading]
}

test "another tab follows to an avenue, and a move in one that's behind only brings it up to date" {
  (tab, other) = (open_tab("/"), open_tab("/"))
  go_to(other, "Weathervane Avenue")
  play_days(other, [none])
  expect crossed_out(tab) == ["A box of mice", "Fireworks"]

  newer = `{"avenue_visits":[["weathervane",{"deeds":[null,null,null],"best":6}]]}`
  store_save(tab, newer, is_heard: false)
  tab.click("Just sweep the yard today")
  expect tab.texts(css(".street, .desk h2")) == ["Weathervane Avenue", "Thursday morning"]
  tab.click("Streets")
  expect tab.is_visible("1 of 12 avenues at peace, 0 with a star.")
}

test "the cat takes back its advice when another tab goes to a different street" {
  (tab, other) = (open_tab("/"), open_tab("/"))
  tab.click("Ask the cat")
  tab.click("Check my notes")
  expect tab.texts(css(".secret")) == ["Your notes are right."]
  go_to(other, "Starch Street")
  wait(200ms)
  expect tab.texts(css(".street, .hint h2, .secret")) == ["Starch Street", "Peace is 3 days away."]
}
