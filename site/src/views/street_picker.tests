import test_tabs { BrowserTab, TabStorageArea, css, open_blank_tab, open_tab, wait }
import ./playing {
  deed, go_to, in_streets, open_place, open_save, play_days, spend_day, store_save, stored_save,
  sunday_peace, three_day_peace, two_day_peace,
}
import ../rules/saves { save_of, visit_of }

with test_tabs

test "the street, the notes and the day all survive a reload in the middle of a round" {
  tab = open_place("Mangle Row")
  tab.click("Quince: food is worth 5")
  tab.click("The warm fridge")
  tab.click("Stage it at Damson")
  tab.reload()
  expect tab.is_visible("Yesterday: The warm fridge, at Damson. Quince gets the blame.")
  expect tab.texts(css(".total")) == ["is owed 30", "is owed 1"]
  expect tab.attribute("Quince: food is worth 5", "aria-pressed") == "true"
}

test "a street's record outlasts starting over" {
  tab = open_tab("/")
  tab.click("A prize rosette")
  spend_day(tab, "Send from Juniper to Marigold")
  tab.click("Patchwork quilt")
  spend_day(tab, "Send from Marigold to Juniper")
  tab.click("Start over")
  tab.click("Streets")
  expect tab.texts(css(".record"))[..2] == ["★ Peace in 2 days", "Still feuding"]
}

test "a week that's unfinished or lost sets no record" {
  tab = open_tab("/")
  play_days(tab, [none, none])
  expect in_streets(tab, ".record")[0] == "Still feuding"
  play_days(tab, [none, none, none, none, none])
  expect tab.is_visible("The week is over, and the feud isn't.")
  expect in_streets(tab, ".record")[0] == "Still feuding"
}

test "the record is the quickest peace so far, and only the quickest possible earns a star" {
  set_time_limit(120s)
  tab = open_tab("/")
  for (week, record) in [
    (sunday_peace, "Peace in 7 days. Try for 2."),
    (three_day_peace, "Peace in 3 days. Try for 2."),
    (sunday_peace, "Peace in 3 days. Try for 2."),
    (two_day_peace, "★ Peace in 2 days"),
    (three_day_peace, "★ Peace in 2 days"),
  ] {
    play_days(tab, week)
    expect in_streets(tab, ".record")[0] == record
    tab.click("Start over")
  }
}

test "each postcard has its own street's grudges, record and target" {
  tab = open_tab("/")
  store_save(tab, `{"visits":[[2,{"best":3}],[3,{"best":4}],[6,{"best":6}]]}`)
  tab.click("Streets")
  expect tab.texts(css(".streets .record")) == [
    "Still feuding",
    "★ Peace in 3 days",
    "Peace in 4 days. Try for 3.",
    "Still feuding",
    "Still feuding",
    "★ Peace in 6 days",
  ]
  expect tab.texts(css(".postcard .sum"))[..4] == ["12", "9", "14", "14"]
}

test "a round stops playing if another tab undoes it" {
  (first, second) = (open_tab("/"), open_tab("/"))
  first.click("Just sweep the yard today")
  wait(200ms)
  second.click("Undo")
  wait(200ms)
  expect first.texts(css(".sum")) == ["12", "9"] and first.count(css(".night")) == 0
}

// Another tab has just made peace on Mangle Row and penciled a note, and this one hasn't heard.
fn open_stale_tab() -> BrowserTab {
  other = open_tab("/", browser: "other")
  go_to(other, "Mangle Row")
  other.click("Damson: food is worth 1")
  play_days(other, [deed(:rosette, :east), deed(:fridge, :west), deed(:sign, :east)])

  tab = open_place("Mangle Row")
  store_save(tab, stored_save(other), is_heard: false)
  tab
}

test "a tab that's behind never erases another's record or notes" {
  tab = open_stale_tab()
  tab.click(each("Just sweep the yard today", "Quince: food is worth 5"))
  tab.reload()
  expect tab.attribute("Damson: food is worth 1", "aria-pressed") == "true"
  tab.click("Streets")
  expect tab.texts(css(".record"))[1] == "★ Peace in 3 days"
}

test "a note that's penciled in a tab that's behind leaves the other's week alone" {
  tab = open_stale_tab()
  tab.click("Quince: food is worth 5")
  tab.reload()
  expect tab.attribute("Quince: food is worth 5", "aria-pressed") == "true"
  expect tab.is_visible("Both accounts are closed.")
}

test "a move in a tab that's behind only brings it up to date, and it can then play on" {
  (tab, other) = (open_tab("/"), open_tab("/", browser: "other"))
  play_days(tab, [none])
  play_days(other, sunday_peace[..4])
  store_save(tab, stored_save(other), is_heard: false)

  tab.click(each("Just sweep the yard today", "Undo", "Start over"))
  expect tab.texts(css(".desk h2")) == ["Friday morning"]
  expect stored_save(tab) == stored_save(other)
  play_days(tab, sunday_peace[4..])
  expect tab.is_visible("Both accounts are closed.")
}

test "a tab that's behind stays on the street that the player is working on" {
  tab = open_place("Mangle Row")
  store_save(tab, `{"street":6}`, is_heard: false)
  (button, heading) = each(
    ("Just sweep the yard today", "Monday night"),
    ("Quince: food is worth 5", "Damson and Quince have been getting even for sixty years."),
  )
  tab.click(button)
  expect tab.texts(css(".street, .desk h2")) == ["Mangle Row", heading]
}

test "a week can be played when nothing can be saved, and is saved once there's room" {
  tab = open_tab("/")
  tab.set_storage_full(true)
  play_days(tab, two_day_peace)
  expect tab.has_text(css("body"), "Your changes couldn't be saved on this device.")
  tab.set_storage_full(false)
  tab.click("On to the next street")
  tab.reload()
  expect in_streets(tab, ".record")[0] == "★ Peace in 2 days"
}

test "a saved game is only followed as far as it keeps the rules" {
  tab = open_save(`{"visits":[[1,{"deeds":[null,{"act":"goat","loser":"west"},null]}]]}`)
  expect tab.is_visible("Tuesday morning") and tab.count(css(".warning")) == 0
  spend_day(tab, "Just sweep the yard today")
  expect tab.is_visible("Wednesday morning")
}

test "undo takes back the last day that was played, and not one that was refused" {
  tab = open_tab("/")
  store_save(tab, `{"visits":[[1,{"deeds":[null,{"act":"goat","loser":"west"}]}]]}`)
  tab.click("Undo")
  expect tab.texts(css(".total")) == ["is owed 12", "is owed 9"]
}

test "a street can be reached by its number, if there is one" {
  tab = open_tab("/")
  tab.click("Streets")
  tab.type("Street number", "8")
  tab.type("Street number", each("", "0", "101", "ten"))
  expect tab.is_disabled("Go")
  tab.type("Street number", "42")
  tab.click("Go")
  expect tab.is_visible("42nd Street") and tab.count(css(".deed")) == 8
}

test "a game that was saved on a numbered street comes back as the same puzzle" {
  visit = visit_of(
    deeds: `[{"act":"ironing","loser":"west"}]`,
    penciled: `{"west":{"laundry":1},"east":{}}`,
  )
  tab = open_save(save_of(:street(100), [(:street(100), visit)]))
  expect tab.is_visible("100th Street") and tab.is_visible("Tuesday morning")
  expect tab.is_visible("Yesterday: Ironed shirts, sent from Thistle to Saffron.")

  // They began owed 18 and 12, and laundry is worth 1 and 2 to them.
  expect tab.texts(css(".report [aria-label='At dusk']")) == ["is owed 22", "is owed 4"]
  expect tab.attribute("Thistle: laundry is worth 1", "aria-pressed") == "true"
}

test "a save that can't be read opens on the first street" {
  tab = open_place("Mangle Row")
  bad_note = `{"visits":[[2,{"penciled":{"west":{"food":6},"east":{}}}]]}`
  store_save(tab, each("not JSON", `{"street":101}`, `{"street":0}`, bad_note))
  tab.reload()
  expect tab.is_visible("Peg Lane") and tab.texts(css(".total")) == ["is owed 12", "is owed 9"]
}

test "a game that an earlier version saved is carried on, and its save is left as it was" {
  old_save: Text = `{"street":2,"visits":[[1,{"best":2}],[2,{"deeds":[null],"penciled":{"west":{"food":1},"east":{}}}]]}`
  tab = open_blank_tab()
  store_save(tab, old_save, area: :local)
  tab.visit("/")
  play_days(tab, [none])
  tab.reload()
  expect tab.texts(css(".street, .desk h2")) == ["Mangle Row", "Wednesday morning"]
  expect tab.attribute("Damson: food is worth 1", "aria-pressed") == "true"
  expect in_streets(tab, ".record")[0] == "★ Peace in 2 days"
  expect stored_save(tab, area: :local) == some(old_save)
}

test "the player is told of a save that can't be read, and its text outlasts their next move" {
  damaged = `{"street":2,"visits":[[1,{"be`
  (area, suffix): (TabStorageArea, Str) = each((:unsent, ".unread"), (:local, ""))
  tab = open_tab("/")
  expect tab.count(css(".warning")) == 0
  store_save(tab, damaged, area: area)
  tab.reload()
  expect tab.texts(css(".warning"))
    == ["Your saved game couldn't be read, so the page has opened without it."]
  play_days(tab, [none])
  expect tab.count(css(".warning")) == 0
  expect stored_save(tab, area: area, suffix: suffix) == some(damaged)
}
