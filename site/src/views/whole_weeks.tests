// Plays whole weeks, and reads the page back. The rules are proved, so they say what to
// expect. This checks that each figure gets to the right place at the right time.
import random
import test_tabs { BrowserTab, css, open_tab, wait }
import ./playing { begin_day, store_save }
import ../rules/feud { Feud }
import ../rules/places { Place, all_avenues, all_streets }
import ../rules/puzzle { Puzzle }
import ../rules/round { Incident, Owed, Round }
import ../rules/saves { save_of }
import ../rules/sides { Side }
import ../stories { story }

with test_tabs

const days: List<Text> = [
  "Monday", "Tuesday", "Wednesday", "Thursday", "Friday", "Saturday", "Sunday",
]

const dates: List<Text> = ["1967", "1979", "1994", "2011", "2026"] + days

const sample: List<Place> = [
  :street(1), :street(2), :street(3), :street(4), :street(5), :street(6), :street(7), :street(42),
  :street(100), :avenue(:conjurer), :avenue(:weathervane), :avenue(:kite), :avenue(:rainbow),
]

// A week takes two seconds, which is too slow for generated inputs.
test "the page keeps step with the rules through a week of random moves" {
  set_time_limit(120s)
  place = sample[each(0..sample.size)]

  // Each place has its own moves, which are the same on every run.
  position = (all_streets() + all_avenues()).find(place) else panic("that's every place")
  var rng = random.new(position + 1)
  puzzle = place.puzzle()
  var feud = Feud(puzzle.setup)
  tab = open_tab("/")
  store_save(tab, save_of(place))
  expect tab.texts(css(".desk footer p"))
    == ["Peace can be made here in {puzzle.fewest_days} days."]

  for day in days {
    if feud.is_over() { break }
    expect day == "Monday" or tab.texts(css(".desk h2")) == ["{day} morning"]
    expect tab.texts(css(".week [aria-current=true] .day")) == ["{day.first_bytes(3)}"]
    expect tab.texts(css(".deed > b")) == feud.hand.map(act => "{story(act).title}")

    deeds = allowed_deeds(feud)
    deed = deeds[rng.below(deeds.size)]
    begin_day(tab, deed)
    feud.play(deed)
    expect tab.texts(css(".week [aria-current=true] .day")) == ["{day.first_bytes(3)}"]
    expect_round_in_step(tab, puzzle, feud, day)
  }

  expect tab.count(css(".ending")) == 1
  expect (tab.count(css(".supper")) == 1) == feud.is_at_peace()
}

fn allowed_deeds(feud: Feud) -> List<Incident?> {
  var deeds: List<Incident?> = [none]
  for act in feud.hand {
    for loser in Side.all { deeds.push(Incident { act, loser }) }
  }

  deeds.filter(deed => feud.refusal(deed) is none)
}

// Follows the feud's last round from its first beat to the next morning.
fn expect_round_in_step(tab: BrowserTab, puzzle: Puzzle, feud: Feud, day: Str) {
  round = feud.rounds[feud.rounds.size - 1]
  strikers = Side.all.filter(side => round.revenge.at(side) is not none)

  if round.deed is not none {
    expect tab.texts(css(".desk h2")) == ["{day}"]
    expect_accounts(tab, feud, round.morning, yet_to_show: strikers.size + 1)
    wait(1250ms)
    expect_accounts(tab, feud, round.dusk, yet_to_show: strikers.size)
    wait(1100ms)
  }

  if not strikers.is_empty() {
    expect tab.texts(css(".desk h2")) == ["{day} night"]
    nearest: Str = if feud.almanac is none { "nearest" } else { "nearest unspent" }
    expect tab.texts(css(".tale")) == strikers.filter_map(side => {
      act = try round.revenge.at(side)
      worth = feud.towers.at(side).standards.worth(act)
      "{puzzle.houses.at(side).title} feels owed {round.dusk.at(side)}. Its {nearest} revenge is worth {worth}: {story(act).title}."
    })

    for side in strikers {
      expect tab.count(css(".missile.at-{side.other().name}")) == 1
    }

    expect_accounts(tab, feud, round.dusk, yet_to_show: strikers.size)
    wait(1450ms)
    expect_accounts(tab, feud, round.dawn)
    wait(1500ms)
  }

  expect_accounts(tab, feud, round.dawn)
  if not feud.is_over() or (feud.almanac is not none and not feud.is_at_peace()) {
    expect tab.texts(css(".report dd")) == report(round, :west) + report(round, :east)
    expect tab.texts(css(".report dt")) == Side.all.map(side => "{puzzle.houses.at(side).title}")
    expect tab.count(css(".report .settled"))
      == [round.dusk.west, round.dusk.east, round.dawn.west, round.dawn.east].count(
        owed => owed <= 0
      )
  }
}

fn expect_accounts(tab: BrowserTab, feud: Feud, owed: Owed, yet_to_show: Int = 0) {
  expect tab.texts(css(".sum")) == ["{owed.west.abs()}", "{owed.east.abs()}"]
  expect tab.texts(css(".total")) == [in_words(owed.west), in_words(owed.east)]
  for side in Side.all {
    account = feud.account(side)
    lines = account[..account.size - yet_to_show].reversed().map(entry => {
      points = if entry.points > 0 { "+{entry.points}" } else { "−{-entry.points}" }
      ["{dates[entry.round]} {story(entry.incident.act).title}", points]
    })

    expect tab.texts(css("#tower-{side.name} .entry h3")) == lines.map(line => line[0])
    expect tab.texts(css("#tower-{side.name} .points")) == lines.map(line => line[1])
  }
}

fn report(round: Round, side: Side) -> List<Text> {
  had_mishap = round.deed is some(deed) and deed.act.kind == :mishap and deed.loser == side
  revenge: Text = match round.revenge.at(side) {
    some(act) => story(act).title
    none if had_mishap and round.dusk.at(side) > 0 => "too busy"
    none if round.conditions.day.out == side and round.dusk.at(side) > 0 => "out tonight"
    none if round.dusk.at(side) > 0 => "nothing left"
    none => "none"
  }

  [in_words(round.dusk.at(side)), revenge, in_words(round.dawn.at(side))]
}

fn in_words(owed: Int) -> Text {
  if owed == 0 { "is even" } else if owed < 0 { "owes {-owed}" } else { "is owed {owed}" }
}
