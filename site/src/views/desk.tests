import test_tabs { BrowserTab, css, open_tab, wait }
import ./playing {
  begin_day, deed, go_to, open_place, play_days, spend_day, store_save, sunday_peace,
  three_day_peace,
}
import ../rules/city { StreetNumber }
import ../rules/places { Place, all_avenues }
import ../rules/plans { plan_for }
import ../rules/saves { save_of }

with test_tabs

test "a card shows what each tower thinks it's worth, as far as the notes go" {
  tab = open_tab("/")
  expect tab.texts(css(".worth.side-west"))
    == ["Marigold: 20", "Marigold: 16", "Marigold: 9", "Marigold: 4"]
  expect tab.texts(css(".worth.side-east"))
    == ["Juniper: 4", "Juniper: 19", "Juniper: 20", "Juniper: 16"]

  go_to(tab, "Mangle Row")
  expect tab.texts(css(".worth.side-west"))
    == ["Damson: ?", "Damson: 20", "Damson: ?", "Damson: ?", "Damson: 15"]
  tab.click("A prize rosette")
  expect tab.count(css(".outcome")) == 0 and tab.count(css(".unknown")) == 2
}

test "a day goes as it was forecast, and is entered in both chronicles" {
  tab = open_tab("/")
  outcome: List<Text> = ["owes 8", "none", "is owed 6", "is owed 13", "Midnight tuba", "is even"]
  tab.click("A prize rosette")
  expect tab.texts(css(".way.side-east dd")) == outcome

  spend_day(tab, "Send from Juniper to Marigold")
  expect tab.texts(css(".report dd")) == outcome
  expect tab.is_visible("Tuesday morning") and tab.count(css(".deed")) == 3
  expect tab.is_visible("Yesterday: A prize rosette, sent from Juniper to Marigold.")
  expect tab.texts(css(".entry:nth-child(2) h3"))
    == ["Monday A prize rosette", "Monday A prize rosette"]
  expect tab.texts(css(".entry:nth-child(2) .points")) == ["−20", "+4"]
  expect tab.texts(css(".entry:nth-child(1) .points")) == ["+14", "−13"]
  expect tab.texts(css(".bedsheet text")) == ["We are owed", "6", "We are even", "0"]
}

test "picking a card again puts it back" {
  tab = open_tab("/")
  tab.click("Ironed shirts")
  expect tab.count(css(".way")) == 2
  tab.click("Ironed shirts")
  expect tab.count(css(".way")) == 0
}

test "a card that's picked on one street isn't picked on the next" {
  tab = open_tab("/")
  tab.click("A prize rosette")
  expect tab.count(css(".way")) == 2
  mover = if each(false, true) { open_tab("/") } else { tab }
  go_to(mover, "Mangle Row")
  wait(200ms)
  expect tab.is_visible("Mangle Row") and tab.count(css(".way")) == 0
}

test "undo takes back a day and its night, and returns the card" {
  tab = open_tab("/")
  tab.click("A prize rosette")
  spend_day(tab, "Send from Juniper to Marigold")
  tab.click("Bedtime cocoa")
  spend_day(tab, "Send from Juniper to Marigold")
  tab.click("Undo")
  expect tab.texts(css(".total")) == ["is owed 6", "is even"] and tab.count(css(".deed")) == 3
  expect tab.texts(css(".week [aria-current=true]")) == ["Tue"]
  tab.click("Start over")
  expect tab.texts(css(".total")) == ["is owed 12", "is owed 9"] and tab.is_disabled("Undo")
}

test "peace ends the game, and leads to the next street" {
  tab = open_tab("/")
  tab.click("A prize rosette")
  spend_day(tab, "Send from Juniper to Marigold")
  tab.click("Patchwork quilt")
  expect tab.count(css(".way.side-west .hope")) == 1 and tab.count(css(".hope")) == 1
  spend_day(tab, "Send from Marigold to Juniper")
  expect tab.has_text(css(".ending"), "Marigold by 1 and Juniper by 1")
  expect tab.texts(css(".score")) == ["Peace took 2 days. Nobody could do it sooner."]
  expect tab.count(css(".deed")) == 0
  tab.click("On to the next street")
  expect tab.texts(css(".dossier h2")) == ["Damson", "Quince"]
}

test "a wasted week is lost, and can be tried again" {
  tab = open_tab("/")
  for _ in 0..7 { spend_day(tab, "Just sweep the yard today") }
  expect tab.is_visible("The week is over, and the feud isn't.")
  tab.click("Try the week again")
  expect tab.texts(css(".total")) == ["is owed 12", "is owed 9"]
}

test "a repayment is refused until its payer stops feeling owed" {
  tab = open_place("Starch Street")
  tab.click("A public apology")
  expect tab.is_disabled("Ask Rosehip to repay Bluebell")
  tab.click("A prize rosette")
  spend_day(tab, "Send from Rosehip to Bluebell")
  tab.click("The warm fridge")
  spend_day(tab, "Stage it at Bluebell")
  expect tab.is_visible("too busy")
  tab.click("A public apology")
  expect tab.is_disabled("Ask Bluebell to repay Rosehip")
  expect tab.is_visible("“Us, repay them?” Bluebell feels owed, and won't hear of it.")
  tab.click("Ask Rosehip to repay Bluebell")
  expect tab.texts(css(".tale")) == ["A public apology, paid by Rosehip to Bluebell."]
  wait(6s)
  expect tab.is_visible("Both accounts are closed.")
}

test "the night's commentary tells what a tower is owed from what its revenge is worth" {
  tab = open_tab("/")
  begin_day(tab, none)
  expect tab.texts(css(".desk h2, .tale")) == [
    "Monday night",
    "Marigold feels owed 12. Its nearest revenge is worth 11: Trained pigeons.",
    "Juniper feels owed 9. Its nearest revenge is worth 7: The stolen pie.",
  ]
}

fn expect_ending(tab: BrowserTab, verdict: Str, score: Str) {
  expect tab.texts(css(".ending p"))
    == ["{verdict} They still agree on nothing, and they're having supper together.", "{score}"]
}

test "the ending says that the west is ahead when the east is even" {
  tab = open_tab("/")
  play_days(tab, three_day_peace)
  expect tab.texts(css(".total")) == ["owes 2", "is even"]
  expect_ending(
    tab,
    "Marigold thinks it came out 2 ahead, and Juniper calls it a draw.",
    "Peace took 3 days. It can be made in 2.",
  )
}

test "the ending says that the east is ahead when the west is even" {
  tab = open_tab("/")
  play_days(tab, [
    deed(:cocoa, :east), deed(:rosette, :east), deed(:quilt, :west), deed(:ironing, :west),
  ])
  expect tab.texts(css(".total")) == ["is even", "owes 2"]
  expect_ending(
    tab,
    "Juniper thinks it came out 2 ahead, and Marigold calls it a draw.",
    "Peace took 4 days. It can be made in 2.",
  )
}

test "the ending gives each tower its own lead" {
  tab = open_place("Mangle Row")
  play_days(tab, [deed(:rosette, :east), deed(:fridge, :west), deed(:sign, :east)])
  expect tab.texts(css(".total")) == ["owes 2", "owes 1"]
  expect_ending(
    tab,
    "Each is sure it came out ahead, Damson by 2 and Quince by 1.",
    "Peace took 3 days. Nobody could do it sooner.",
  )
}

test "it's peace when both towers are just even" {
  tab = open_place("Mangle Row")
  play_days(tab, [
    deed(:sign, :east), deed(:soup, :west), deed(:fridge, :west), deed(:rosette, :east),
  ])
  expect tab.texts(css(".total")) == ["is even", "is even"]
  expect_ending(tab, "For once, both call it a draw.", "Peace took 4 days. It can be made in 3.")
}

test "a peace that's made on Sunday is in time" {
  tab = open_tab("/")
  play_days(tab, sunday_peace)
  expect tab.texts(css(".desk h2")) == ["Both accounts are closed."]
  expect tab.texts(css(".score")) == ["Peace took 7 days. It can be made in 2."]
}

fn settle(tab: BrowserTab, place: Place) {
  play_days(tab, plan_for(place.puzzle()))
  expect tab.is_visible("Both accounts are closed.")
}

test "peace on Line's End or 100th Street offers the first avenue, and on no other street" {
  (street, avenue): (Text, Text) = ("On to the next street", "On to the first avenue")
  (number, offers): (StreetNumber, List<Text>) =
    each((5, [street]), (6, [street, avenue]), (7, [street]), (100, [avenue]))
  tab = open_tab("/")
  store_save(tab, save_of(:street(number)))
  settle(tab, :street(number))
  expect tab.texts(css(".ending button")) == offers
  if offers.has(avenue) {
    tab.click(avenue)
    expect tab.texts(css(".street")) == ["Conjurer Avenue"]
  }
}

test "each avenue but the last leads to the next" {
  set_time_limit(120s)
  i = each(0..12)
  tab = open_place(all_avenues()[i].title())
  settle(tab, all_avenues()[i])
  expect tab.texts(css(".score"))[0].ends_with("Nobody could do it sooner.")
  expect tab.count(css(".ending button")) == if i == 11 { 0 } else { 1 }
  if i < 11 {
    tab.click("On to the next avenue")
    expect tab.texts(css(".street")) == [all_avenues()[i + 1].title()]
  }
}

test "sweeping is forecast each morning, and takes one press" {
  tab = open_tab("/")
  monday: List<Text> = [
    "is owed 12", "Trained pigeons", "is owed 14", "is owed 9", "The stolen pie", "is owed 30",
  ]
  expect tab.texts(css(".sweep dd")) == monday
  spend_day(tab, "Just sweep the yard today")
  expect tab.texts(css(".report dd")) == monday

  for _ in ["Tuesday", "Wednesday"] {
    foretold = tab.texts(css(".sweep dd"))
    spend_day(tab, "Just sweep the yard today")
    expect tab.texts(css(".report dd")) == foretold and foretold[1] == "The rooster"
  }

  expect tab.texts(css(".total")) == ["is owed 16", "is owed 36"]
}

test "a lost week ends with Sunday's report on an avenue, and with none on a street" {
  (name, reports): (Str, List<Text>) = each(
    ("Weathervane Avenue", ["Sunday: You swept the yard, and said nothing."]),
    ("Peg Lane", []),
  )
  tab = open_place(name)
  play_days(tab, [none; 7])
  expect tab.texts(css(".desk h2")) == ["The week is over, and the feud isn't."]
  expect tab.texts(css(".report .tale")) == reports and tab.count(css(".outcome")) == reports.size
}

test "the last named street, the numbered streets and the later avenues each have their advice" {
  (name, advice) = each(
    ("Line's End", "Three caretakers have resigned from this yard."),
    ("7th Street", "Word of your work has spread."),
    ("Weathervane Avenue", "Rain, wind and outings are all in the almanac here"),
  )
  expect open_place(name).texts(css(".tale"))[0].starts_with(advice)
}
