// Steps that the page tests share.
import test_tabs { BrowserTab, TabStorageArea, css, open_tab, wait }
import ../rules/acts { Act }
import ../rules/round { Incident }
import ../rules/sides { Side }
import ../stories { story }

// A postcard or a tile in Streets, whatever its record.
pub fn way_to(name: Str) -> Text { css("dialog [aria-label^=\"{name}:\"]") }

pub fn go_to(tab: BrowserTab, name: Str) {
  tab.click("Streets")
  tab.click(way_to(name))
}

pub fn open_place(name: Str) -> BrowserTab {
  tab = open_tab("/")
  go_to(tab, name)
  tab
}

// Opens Streets just to read these texts.
pub fn in_streets(tab: BrowserTab, selector: Str) -> List<Text> {
  tab.click("Streets")
  texts = tab.texts(css(selector))
  tab.click("Close")
  texts
}

// Players' saves are under this key, so the tests don't borrow it from saving.stet.
const save_key: Str = "both-towers"

// The page takes this for another tab's save. If it isn't heard, the tab is then behind.
pub fn store_save(
  tab: BrowserTab,
  save: Str?,
  area: TabStorageArea = :unsent,
  is_heard: Bool = true,
) {
  tab.store(area, save_key, save, is_heard: is_heard)
}

pub fn stored_save(tab: BrowserTab, area: TabStorageArea = :unsent, suffix: Str = "") -> Text? {
  tab.stored(area, "{save_key}{suffix}")
}

pub fn remove_unread_copy(tab: BrowserTab) { tab.store(:unsent, "{save_key}.unread", none) }

pub fn open_save(save: Str, area: TabStorageArea = :unsent) -> BrowserTab {
  tab = open_tab("/")
  store_save(tab, save, area: area)
  tab.reload()
  tab
}

pub fn open_sleeve(tab: BrowserTab, side: Side) {
  tab.click(css("#tower-{side.name} [role=tab]", text: "Up their sleeve"))
}

pub fn open_sleeves(tab: BrowserTab) {
  for side in Side.all { open_sleeve(tab, side) }
}

pub fn pencil(tab: BrowserTab, tower: Str, weights: [Int]) {
  for i, concern in ["sleep", "food", "laundry", "pride"] {
    tab.click("{tower}: {concern} is worth {weights[i]}")
  }
}

// Presses a button that spends the day, and waits for the next morning.
pub fn spend_day(tab: BrowserTab, button: Str) {
  tab.click(button)
  wait(6s)
}

pub fn deed(act: Act, loser: Side) -> Incident? { Incident { act, loser } }

// Plays a card, or sweeps if there's none, and leaves the round at its first beat.
pub fn begin_day(tab: BrowserTab, deed: Incident?) {
  if deed is some(done) {
    tab.click(story(done.act).title)
    tab.click(css(".way.side-{done.loser.name} button"))
  } else {
    tab.click("Just sweep the yard today")
  }
}

pub fn play_days(tab: BrowserTab, deeds: [Incident?]) {
  for deed in deeds {
    begin_day(tab, deed)
    wait(6s)
  }
}

// These all make peace on Peg Lane.
pub const two_day_peace: List<Incident?> = [deed(:rosette, :east), deed(:quilt, :west)]
pub const three_day_peace: List<Incident?> = [deed(:rosette, :east), none, deed(:ironing, :west)]

pub const sunday_peace: List<Incident?> = [
  deed(:rosette, :east), none, none, deed(:cocoa, :west), deed(:quilt, :west), none,
  deed(:ironing, :west),
]

// The spent revenges, west and then east.
pub fn crossed_out(tab: BrowserTab) -> List<Text> {
  open_sleeves(tab)
  expect tab.count(css(".effect")) == 10
  tab.texts(css(".dossier s"))
}

// In truth, food and laundry are worth 1 each to Damson, and 3 each to Quince.
pub const wrong_guesses: List<Text> = [
  "Damson: food is worth 2",
  "Damson: laundry is worth 4",
  "Quince: food is worth 5",
  "Quince: laundry is worth 1",
]

pub fn open_with_wrong_notes() -> BrowserTab {
  tab = open_place("Mangle Row")
  for guess in wrong_guesses { tab.click(guess) }
  tab
}
