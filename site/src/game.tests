import test_tabs { BrowserTab, open_tab, wait }
import ./views/playing { open_place }

with test_tabs

fn click_all(tab: BrowserTab, buttons: [Text]) {
  for button in buttons { tab.click(button) }
}

// All the things that a tab can be in the middle of, and that aren't saved.
const loose_ends: List<List<Text>> = [
  ["A prize rosette"],
  ["A prize rosette", "Send from Quince to Damson"],
  ["Ask the cat", "Check my notes"],
  ["Ask the cat", "What should I do?"],
]

const moves: List<List<Text>> = [
  ["Streets", "Starch Street: Still feuding"],
  ["Dumpling soup", "Send from Damson to Quince"],
  ["Undo"],
]

test "once another tab has moved on, a tab shows just what a new one would" {
  set_time_limit(120s)
  tab = open_place("Mangle Row")
  click_all(tab, ["The fallen sign", "Stage it at Quince", "Skip ahead"])
  begun = loose_ends[each(0..loose_ends.size)]
  click_all(tab, begun)
  click_all(open_tab("/"), moves[each(0..moves.size)])
  wait(200ms)

  fresh = open_tab("/")
  if begun[0] == "Ask the cat" { fresh.click("Ask the cat") }
  expect tab.screen() == fresh.screen()
}

test "a card stays picked while the notes are filled in, from this tab or another" {
  tab = open_place("Mangle Row")
  tab.click("A prize rosette")
  writer = if each(false, true) { open_tab("/") } else { tab }
  writer.click("Quince: food is worth 5")
  wait(200ms)
  expect tab.attribute("A prize rosette", "aria-pressed") == "true"
}
