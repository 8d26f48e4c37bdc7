// Steps that the page tests share.
import test_tabs { BrowserTab, css, open_tab, wait }
import ../rules/acts { Act }
import ../rules/places { Place }
import ../rules/round { Incident }
import ../rules/sides { Side }
import ../stories { story }

// A postcard or a tile in Streets, whatever its record.
pub fn way_to(name: Str) -> Text { css("dialog [aria-label^=\"{name}:\"]") }

pub fn open_street(name: Str) -> BrowserTab {
  tab = open_tab("/")
  tab.click("Streets")
  tab.click(way_to(name))
  tab
}

// A save in which the player is at this place, and has done nothing anywhere else.
pub fn save_on(place: Place, visit: Str = `{}`) -> Text {
  match place {
    :street(number) => "\{\"street\":{number},\"visits\":[[{number},{visit}]]\}"
    :avenue(avenue) =>
      "\{\"avenue\":\"{avenue.name}\",\"avenue_visits\":[[\"{avenue.name}\",{visit}]]\}"
  }
}

pub fn open_sleeves(tab: BrowserTab) {
  for side in ["west", "east"] {
    tab.click(css("#tower-{side} [role=tab]", text: "Up their sleeve"))
  }
}

pub fn pencil(tab: BrowserTab, tower: Str, weights: [Int]) {
  for i, concern in ["sleep", "food", "laundry", "pride"] {
    tab.click("{tower}: {concern} is worth {weights[i]}")
  }
}

// Presses a button that spends the day, and waits for the next morning.
pub fn spend_day(tab: BrowserTab, button: Str) {
  tab.click(button)
  wait(6s)
}

pub fn deed(act: Act, loser: Side) -> Incident? { Incident { act, loser } }

// Plays a card, or sweeps if there's none, and leaves the round at its first beat.
pub fn begin_day(tab: BrowserTab, deed: Incident?) {
  if deed is some(done) {
    tab.click(story(done.act).title)
    tab.click(css(".way.side-{done.loser.name} button"))
  } else {
    tab.click("Just sweep the yard today")
  }
}

pub fn play_days(tab: BrowserTab, deeds: [Incident?]) {
  for deed in deeds {
    begin_day(tab, deed)
    wait(6s)
  }
}

// These all make peace on Peg Lane.
pub const two_day_peace: List<Incident?> = [deed(:rosette, :east), deed(:quilt, :west)]
pub const three_day_peace: List<Incident?> = [deed(:rosette, :east), none, deed(:ironing, :west)]

pub const sunday_peace: List<Incident?> = [
  deed(:rosette, :east), none, none, deed(:cocoa, :west), deed(:quilt, :west), none,
  deed(:ironing, :west),
]
