// What's saved and what comes back: from a sound save, from a damaged one, and from one that has a
// peace without its record.
import json
import test_tabs { BrowserTab, TabStorageArea, css, open_blank_tab, open_tab }
import ./rules/places { Place }
import ./rules/plans { plan_for }
import ./rules/progress { Progress }
import ./rules/round { Incident }
import ./rules/saves { save_of, visit_of }
import ./views/playing {
  deed, go_to, in_streets, open_place, open_save, play_days, remove_unread_copy, spend_day,
  store_save, stored_save, two_day_peace, way_to,
}

with test_tabs

test "the street, the notes and the day all survive a reload in the middle of a round" {
  tab = open_place("Mangle Row")
  tab.click("Quince: food is worth 5")
  tab.click("The warm fridge")
  tab.click("Stage it at Damson")
  tab.reload()
  expect tab.is_visible("Yesterday: The warm fridge, at Damson. Quince gets the blame.")
  expect tab.texts(css(".total")) == ["is owed 30", "is owed 1"]
  expect tab.attribute("Quince: food is worth 5", "aria-pressed") == "true"
}

test "a week can be played when nothing can be saved, and is saved once there's room" {
  tab = open_tab("/")
  tab.set_storage_full(true)
  play_days(tab, two_day_peace)
  expect tab.has_text(css("body"), "Your changes couldn't be saved on this device.")
  tab.set_storage_full(false)
  tab.click("On to the next street")
  tab.reload()
  expect in_streets(tab, ".record")[0] == "★ Peace in 2 days"
}

test "a saved game is only followed as far as it keeps the rules" {
  tab = open_save(`{"visits":[[1,{"deeds":[null,{"act":"goat","loser":"west"},null]}]]}`)
  expect tab.is_visible("Tuesday morning") and tab.count(css(".warning")) == 0
  spend_day(tab, "Just sweep the yard today")
  expect tab.is_visible("Wednesday morning")
}

test "a saved week is followed only as far as it keeps to the almanac, and that isn't damage" {
  visit = visit_of(deeds: `[null,null,null,{"act":"soup","loser":"east"}]`)
  tab = open_save(save_of(:avenue(:weathervane), [(:avenue(:weathervane), visit)]))
  expect tab.texts(css(".desk h2, .total")) == ["Thursday morning", "is owed 27", "is owed 21"]
  expect tab.count(css(".warning")) == 0
}

test "undo takes back the last day that was played, and not one that was refused" {
  tab = open_tab("/")
  store_save(tab, `{"visits":[[1,{"deeds":[null,{"act":"goat","loser":"west"}]}]]}`)
  tab.click("Undo")
  expect tab.texts(css(".total")) == ["is owed 12", "is owed 9"]
}

test "a game that was saved on a numbered street comes back as the same puzzle" {
  visit = visit_of(
    deeds: `[{"act":"ironing","loser":"west"}]`,
    penciled: `{"west":{"laundry":1},"east":{}}`,
  )
  tab = open_save(save_of(:street(100), [(:street(100), visit)]))
  expect tab.is_visible("100th Street") and tab.is_visible("Tuesday morning")
  expect tab.is_visible("Yesterday: Ironed shirts, sent from Thistle to Saffron.")

  // They began owed 18 and 12, and laundry is worth 1 and 2 to them.
  expect tab.texts(css(".report [aria-label='At dusk']")) == ["is owed 22", "is owed 4"]
  expect tab.attribute("Thistle: laundry is worth 1", "aria-pressed") == "true"
}

test "a game that an earlier version saved is carried on, and its save is left as it was" {
  old_save: Text = `{"street":2,"visits":[[1,{"best":2}],[2,{"deeds":[null],"penciled":{"west":{"food":1},"east":{}}}]]}`
  tab = open_blank_tab()
  store_save(tab, old_save, area: :local)
  tab.visit("/")
  play_days(tab, [none])
  tab.reload()
  expect tab.texts(css(".street, .desk h2")) == ["Mangle Row", "Wednesday morning"]
  expect tab.attribute("Damson: food is worth 1", "aria-pressed") == "true"
  expect in_streets(tab, ".record")[0] == "★ Peace in 2 days"
  expect stored_save(tab, area: :local) == some(old_save)
}

const salvaged: Text = "Part of your saved game couldn't be read. The rest has been kept."
const unreadable: Text = "Your saved game couldn't be read, so the page has opened without it."

// A damaged save is set aside before it's overwritten. One that an earlier version left never is.
fn kept_text(tab: BrowserTab, area: TabStorageArea) -> Text? {
  stored_save(tab, area: area, suffix: if area == :local { "" } else { ".unread" })
}

const bad_note: Str = `{"street":2,"visits":[[1,{"best":2}],[2,{"best":4,"deeds":[null],"penciled":{"west":{"food":6},"east":{"food":3}}}],[3,{"best":4}]]}`

const records_beside_bad_note: List<Text> = [
  "★ Peace in 2 days",
  "Peace in 4 days. Try for 3.",
  "Peace in 4 days. Try for 3.",
]

test "a bad note costs that street's notes and nothing else, and the damaged text is kept" {
  area: TabStorageArea = each(:unsent, :local)
  tab = open_save(bad_note, area)
  expect tab.texts(css(".street, .desk h2")) == ["Mangle Row", "Tuesday morning"]
  expect tab.texts(css(".warning")) == [salvaged]

  // These are sleep and pride, which Mangle Row gives as known.
  expect tab.texts(css(".scale [aria-pressed=true]")) == ["3", "5", "2", "1"]
  expect in_streets(tab, ".record")[..3] == records_beside_bad_note

  play_days(tab, [none])
  expect tab.count(css(".warning")) == 0
  tab.reload()
  expect tab.is_visible("Wednesday morning") and tab.count(css(".warning")) == 0
  expect in_streets(tab, ".record")[..3] == records_beside_bad_note
  expect kept_text(tab, area) == some(Text(bad_note))
}

test "a street that doesn't exist and an act that doesn't exist cost no other part" {
  tab = open_save(
    `{"street":101,"visits":[[1,{"best":2}],[101,{"best":3}],[2,{"deeds":[{"act":"zebra","loser":"west"}],"penciled":{"west":{"food":1},"east":{}}}]]}`
  )
  expect tab.texts(css(".street, .warning")) == ["Peg Lane", salvaged]
  expect in_streets(tab, ".tally") == ["1 of 100 streets at peace, 1 with a star."]
  go_to(tab, "Mangle Row")
  expect tab.is_visible("Damson and Quince have been getting even for sixty years.")
  expect tab.attribute("Damson: food is worth 1", "aria-pressed") == "true"
}

test "a record that its street doesn't allow is dropped, and can then be earned" {
  tab = open_save(
    `{"visits":[[1,{"best":-3}],[2,{"best":2}],[3,{"best":8}],[4,{"best":7}],[7,{"best":5}],[8,{"best":2}]]}`
  )
  tab.click("Streets")
  expect tab.texts(css(".record"))[..4]
    == ["Still feuding", "Still feuding", "Still feuding", "Peace in 7 days. Try for 4."]
  expect tab.is_visible("7th Street: ★ Peace in 5 days")
  expect tab.is_visible("8th Street: Still feuding")
  expect tab.texts(css(".tally")) == ["2 of 100 streets at peace, 1 with a star."]
  tab.click("Close")
  expect tab.texts(css(".warning")) == [salvaged]

  play_days(tab, two_day_peace)
  expect in_streets(tab, ".record")[0] == "★ Peace in 2 days"
}

const unreadable_saves: List<Text> = [
  "not JSON",
  "",
  "[]",
  `{"street":0}`,
  `{"street":101}`,
  `{"visits":[[101,{"best":3}]]}`,
  `{"visits":[[2,{"penciled":{"west":{"food":6},"east":{}}}]]}`,
  `{"street":2,"visits":[[1,{"be`,
]

test "a save of which nothing can be read opens a new game, says so, and outlasts the next move" {
  set_time_limit(120s)
  save = unreadable_saves[each(0..unreadable_saves.size)]
  area: TabStorageArea = each(:unsent, :local)

  // An earlier version's save is only read until there's another.
  tab = if area == :unsent { open_place("Mangle Row") } else { open_tab("/") }
  expect tab.count(css(".warning")) == 0
  store_save(tab, save, area: area)
  tab.reload()
  expect tab.texts(css(".street, .warning, .total"))
    == ["Peg Lane", unreadable, "is owed 12", "is owed 9"]
  expect in_streets(tab, ".tally") == ["0 of 100 streets at peace, 0 with a star."]

  play_days(tab, [none])
  expect tab.count(css(".warning")) == 0 and kept_text(tab, area) == some(save)
}

test "a note, an Undo or a change of street saves what was salvaged, as a day does" {
  tab = open_save(bad_note)
  presses: List<Text> = each(["Quince: food is worth 5"], ["Undo"], ["Streets", way_to("Peg Lane")])
  for button in presses { tab.click(button) }
  tab.reload()
  expect tab.count(css(".warning")) == 0
  expect in_streets(tab, ".record")[..3] == records_beside_bad_note
  expect stored_save(tab, suffix: ".unread") == some(Text(bad_note))
}

test "a second damaged text is kept beside the first, even if there was no room at first" {
  tab = open_save("not JSON")
  play_days(tab, [none])
  store_save(tab, bad_note)
  tab.set_storage_full(true)
  play_days(tab, [none])
  tab.set_storage_full(false)
  play_days(tab, [none])
  tab.reload()
  expect tab.is_visible("Thursday morning")
  expect in_streets(tab, ".record")[..3] == records_beside_bad_note
  expect stored_save(tab, suffix: ".unread") == some(Text("not JSON"))
  expect stored_save(tab, suffix: ".unread.2") == some(Text(bad_note))
}

test "each different damaged text is kept once, in the order that they came" {
  saves = [2, 3, 4].map(street => `{"street":?,"visits":0}`.replace("?", "{street}"))
  for i in [0, 1, 0, 2] { play_days(open_save(saves[i]), [none]) }

  tab = open_tab("/")
  kept = ["", ".2", ".3", ".4"].map(number => stored_save(tab, suffix: ".unread{number}"))
  expect kept == [some(saves[0]), some(saves[1]), some(saves[2]), none]
}

// The week, the notes and the record of two streets.
table Part     | sound: Str                        | damaged: Str                    | dropped: Str {
  early_week   | `[{"act":"sign","loser":"east"}]` | `[null,{"act":"sign"}]`         | `[]`
  early_notes  | `{"west":{"food":1},"east":{}}`   | `{"west":{"food":0},"east":{}}` | `{"west":{},"east":{}}`
  early_record | `4`                               | `"4"`                           | `null`
  late_week    | `[null,null]`                     | `7`                             | `[]`
  late_notes   | `{"west":{},"east":{"pride":5}}`  | `{"east":{"pride":5}}`          | `{"west":{},"east":{}}`
  late_record  | `3`                               | `3.5`                           | `null`
}

fn two_visits(value: fn(Part) -> Str) -> List<(Place, Text)> {
  early = visit_of(value(:early_week), value(:early_notes), value(:early_record))
  late = visit_of(value(:late_week), value(:late_notes), value(:late_record))
  [(:street(2), early), (:street(8), late)]
}

test "whichever parts are damaged, the next move saves all the others" {
  broken = Part.all.filter(_ => each(false, true))
  save = save_of(none, two_visits(part => if broken.has(part) { part.damaged } else { part.sound }))

  // The tab has read an earlier save. It may open again, or hear of this one, or be yet to hear.
  tab = open_tab("/")
  store_save(tab, `{"street":1}`)
  (is_heard, is_reloaded) = each((true, true), (true, false), (false, false))
  store_save(tab, save, is_heard: is_heard)
  if is_reloaded { tab.reload() }
  expect tab.count(css(".warning")) == if is_heard and broken.size > 0 { 1 } else { 0 }
  tab.click("Just sweep the yard today")

  kept = json.decode<Progress>(stored_save(tab) else "")
  left = two_visits(part => if broken.has(part) { part.dropped } else { part.sound })
  rest = json.decode<Progress>(save_of(none, left))
  expect kept.visit(:street(2)) == rest.visit(:street(2))
    and kept.visit(:street(8)) == rest.visit(:street(8))
  expect kept.visit(:street(1)).deeds == [none] and tab.count(css(".warning")) == 0
  expect stored_save(tab, suffix: ".unread") == if broken.size > 0 { some(save) } else { none }
}

test "an avenue's week, notes and record are salvaged one by one, as a street's are" {
  visit = visit_of(deeds: "[null]", penciled: `{"west":{"food":6},"east":{}}`, best: "6")
  save = save_of(:avenue(:weathervane), [
    (:street(1), visit_of(best: "2")),
    (:avenue(:weathervane), visit),
    (:avenue(:kite), visit_of(best: "5")),
  ])
  tab = open_save(save)
  expect tab.texts(css(".street, .warning, .desk h2"))
    == ["Weathervane Avenue", salvaged, "Tuesday morning"]
  play_days(tab, [none])
  expect json.try_decode<Progress>(stored_save(tab) else "") == json.decode<Progress>(
    `{"avenue":"weathervane","visits":[[1,{"best":2}]],"avenue_visits":[["weathervane",{"deeds":[null,null],"best":6}]]}`
  )
  expect stored_save(tab, suffix: ".unread") == some(save)
}

test "a misspelled list of visits warns, and its text outlasts the next move" {
  area: TabStorageArea = each(:unsent, :local)
  save = `{"street":2,"visit":[[1,{"best":2}],[2,{"deeds":[null],"best":4}]]}`
  tab = open_save(save, area)
  expect tab.texts(css(".street, .warning, .total"))
    == ["Mangle Row", salvaged, "is owed 14", "is owed 14"]
  play_days(tab, [none])
  tab.reload()
  expect tab.count(css(".warning")) == 0 and kept_text(tab, area) == some(Text(save))

  store_save(tab, save.replace("visit", "visits"))
  tab.reload()
  expect tab.texts(css(".warning, .total")) == ["is owed 16", "is owed 22"]
  expect in_streets(tab, ".tally") == ["2 of 100 streets at peace, 1 with a star."]
}

type Loss = nothing | record | week | note

table Slip    | from: Str | to: Str             | warns: Bool | loss: Loss {
  unchanged   | `"best"`  | `"best"`            | false       | :nothing
  bust        | `"best"`  | `"bust"`            | true        | :record
  deed        | `"deeds"` | `"deed"`            | true        | :week
  null_week   | `[null]`  | `null`              | true        | :week
  fod         | `"food"`  | `"fod"`             | true        | :note
  null_record | `:4`      | `:null`             | false       | :record
  null_note   | `:1`      | `:null`             | false       | :note
  null_avenue | `:2,`     | `:2,"avenue":null,` | false       | :nothing
  decimal     | `:4`      | `:4.0`              | false       | :nothing
}

test "a damaged name or a null list in a visit warns, and costs only that part" {
  slip = Slip.all[each(0..Slip.all.size)]
  save = `{"street":2,"visits":[[2,{"best":4,"deeds":[null],"penciled":{"west":{"food":1},"east":{"laundry":3}}}]]}`
  tab = open_save(save.replace(slip.from, slip.to))
  expect tab.texts(css(".warning")) == if slip.warns { [salvaged] } else { [] }
  expect tab.is_visible("Tuesday morning") == (slip.loss != :week)
  expect tab.attribute("Damson: food is worth 1", "aria-pressed") == "{slip.loss != :note}"
  expect tab.attribute("Quince: laundry is worth 3", "aria-pressed") == "true"
  expect in_streets(tab, ".record")[1]
    == if slip.loss == :record { "Still feuding" } else { "Peace in 4 days. Try for 3." }
}

test "a damaged name or a null list at the top of a save warns, and one that's left out doesn't" {
  (save, shown, stars): (Str, List<Text>, Int) = each(
    (
      `{"street":1,"avenue":"weathervane","avenue_visit":[["weathervane",{"best":5}]],"visits":[[1,{"best":2}]]}`,
      ["Weathervane Avenue", salvaged],
      1,
    ),
    (`{"streat":2,"visits":[[1,{"best":2}]]}`, ["Peg Lane", salvaged], 1),
    (`{"streat":2}`, ["Peg Lane", salvaged], 0),
    (`{"street":2,"visits":null}`, ["Mangle Row", salvaged], 0),
    (`{"street":2}`, ["Mangle Row"], 0),
  )
  tab = open_save(save)
  expect tab.texts(css(".street, .warning")) == shown
  expect in_streets(tab, ".tally, .avenues > p") == [
    "{stars} of 100 streets at peace, {stars} with a star.",
    "0 of 12 avenues at peace, 0 with a star.",
  ]
}

// Each name in turn misspelled, a name added to each object, and null for each named list.
fn with_one_slip(save: Str) -> List<Text> {
  var saves = List<Text>()
  for at in 0..save.size {
    (before, rest) = (save[..at], save[at..])
    if rest.starts_with(`":`) { saves.push("{before}x{rest}") }
    if rest.starts_with("}") {
      saves.push(before + (if before.ends_with(`{`) { "" } else { "," }) + `"act":null` + rest)
      saves.push(before + (if before.ends_with(`{`) { "" } else { "," }) + `"extra":1` + rest)
    }

    if rest.starts_with(":[") {
      var end = 2
      while json.find_error(rest[1..end], false) is not none { end += 1 }
      saves.push("{before}:null{rest[end..]}")
    }
  }

  saves
}

test "wherever a name or a list is damaged, the page says so and keeps the text" {
  set_time_limit(120s)
  notes = `{"west":{"sleep":1,"food":2,"laundry":3,"pride":4},"east":{}}`
  visit = visit_of(deeds: `[null,{"act":"sign","loser":"east"}]`, penciled: notes, best: "7")
  parts = `{"street":2,"visits":[[2,?]],"avenue":"kite","avenue_visits":[["puddle",?]]}`.replace(
    "?",
    visit,
  )

  // It's written as the page would write it, so that a field that's added later is tried too.
  sound = json.encode(json.decode<Progress>(parts))
  tab = open_save(sound)
  expect tab.count(css(".warning")) == 0

  for damaged in with_one_slip(sound) {
    remove_unread_copy(tab)
    store_save(tab, damaged)
    expect tab.texts(css(".warning")) == [salvaged]
    tab.click(css("#tower-west [aria-label$='food is worth 5']"))
    expect tab.count(css(".warning")) == 0
    expect stored_save(tab, suffix: ".unread") == some(damaged)
  }
}

test "a saved peace is counted beside a record that's damaged, slower or missing" {
  (record, warnings): (Str, List<Text>) = each((`"x"`, [salvaged]), ("5", []), ("", []))
  week: List<Incident?> = [deed(:ironing, :west), deed(:rosette, :east)]
  visit = visit_of(deeds: json.encode(week), best: record)
  tab = open_save(save_of(:street(1), [(:street(1), visit)]))
  expect tab.is_visible("Both accounts are closed.") and tab.texts(css(".warning")) == warnings
  expect in_streets(tab, ".tally") == ["1 of 100 streets at peace, 1 with a star."]
  tab.click("Start over")
  tab.reload()
  expect in_streets(tab, ".tally") == ["1 of 100 streets at peace, 1 with a star."]
}

test "a saved peace doesn't replace a quicker record, and an unfinished week is none" {
  week = [deed(:rosette, :east), deed(:cocoa, :west), deed(:quilt, :west)]
  (days, record, shown): (Int, Str, Text) = each(
    (3, "2", "★ Peace in 2 days"),
    (3, `"x"`, "Peace in 3 days. Try for 2."),
    (1, `"x"`, "Still feuding"),
  )
  visit = visit_of(deeds: json.encode<List<Incident?>>(week[..days]), best: record)
  expect in_streets(open_save(save_of(:street(1), [(:street(1), visit)])), ".record")[0] == shown
}

test "a saved peace elsewhere is counted once its avenue has been opened" {
  week: List<Incident?> = [deed(:alarm, :east), deed(:washer, :west), deed(:ironing, :west)]
  visit = visit_of(deeds: json.encode(week), best: "0")
  tab = open_save(save_of(:street(2), [(:avenue(:conjurer), visit)]))
  expect tab.texts(css(".street, .warning")) == ["Mangle Row", salvaged]
  for place in ["Conjurer Avenue", "Peg Lane"] { go_to(tab, place) }

  tab.reload()
  expect in_streets(tab, ".avenues > p") == ["1 of 12 avenues at peace, 1 with a star."]
}

test "a saved peace elsewhere isn't listed until it's opened, and then its refused days don't count" {
  week = json.encode<List<Incident?>>([deed(:ironing, :west), deed(:rosette, :east), none, none])
  tab = open_save(save_of(:street(2), [(:street(1), visit_of(deeds: week))]))
  expect tab.texts(css(".street, .warning")) == ["Mangle Row"]
  expect in_streets(tab, ".record")[0] == "Still feuding"

  go_to(tab, "Peg Lane")
  expect tab.texts(css(".score")) == ["Peace took 2 days. Nobody could do it sooner."]
  tab.click("Undo")
  expect tab.texts(css(".desk h2, .total")) == ["Tuesday morning", "is even", "is owed 12"]
  expect in_streets(tab, ".record")[0] == "★ Peace in 2 days"
}

// A tab that's behind is still on Peg Lane.
type Sequel = undo | start_over | reload | leave | move_in_a_tab_behind | leave_in_a_tab_behind

test "a peace that's shown is on record, and stays there whatever the player does next" {
  set_time_limit(120s)
  place: Place = each(:street(2), :street(8), :avenue(:conjurer))
  record: Str = each("null", "7", "0")
  week = plan_for(place.puzzle())
  save = save_of(place, [(place, visit_of(deeds: json.encode(week), best: record))])
  starred = "{place.title()}: ★ Peace in {week.size} days"

  tab = open_tab("/")
  sequel = Sequel.all[each(0..Sequel.all.size)]
  is_behind = sequel is :move_in_a_tab_behind | :leave_in_a_tab_behind
  store_save(tab, save, is_heard: not is_behind)
  if not is_behind {
    expect tab.is_visible("Both accounts are closed.")
    expect tab.count(css(".warning")) == if record == "0" { 1 } else { 0 }
  }

  match sequel {
    :undo => tab.click("Undo")
    :start_over => tab.click("Start over")
    :reload => {}
    :leave => tab.click(css(".ending .primary"))
    :move_in_a_tab_behind => tab.click("Just sweep the yard today")
    :leave_in_a_tab_behind => go_to(tab, "Starch Street")
  }

  tab.reload()
  tab.click("Streets")
  expect tab.name_of(way_to(place.title())) == starred
}
