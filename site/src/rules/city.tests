import ./acts { Concern }
import ./avenues { Avenue }
import ./fairness { can_end_within, expect_fair }
import ./plans { expect_settled_in_fewest_days }

test "every numbered street is fair, and can be settled in the days that it says and no sooner" {
  set_time_limit(120s)
  for number in 7..=last_street {
    street = street_at(number)
    expect_fair(street)
    expect not can_end_within(Feud(street.setup), street.fewest_days - 1)
    expect_settled_in_fewest_days(street)
  }
}

test "a street's name and fewest days are the same whether or not it's drawn" {
  set_time_limit(120s)
  for number in 1..=last_street {
    street = street_at(number)
    expect street_name(number) == street.name and fewest_days_on(number) == street.fewest_days
  }
}

test "streets are numbered in good English" {
  expect [7, 11, 13, 21, 42, 93, 100].map(ordinal).join(" ") == "7th 11th 13th 21st 42nd 93rd 100th"
}

// A save holds a street's number, and not its puzzle. If a line of this file changes, so does the
// puzzle that players' notes, weeks and records were for, so don't just bring the file up to date.
const published: Str = embed "published.txt"

test "every act, street and avenue is still the one that players have saved games for" {
  set_time_limit(120s)
  lines = Act.all.map(describe_act)
    + List.filled_by(last_street, i => describe_puzzle(street_at(i + 1)))
    + Avenue.all.map(describe_avenue)
  expect lines.size == published.lines().size
  for i, line in published.lines() { expect lines[i] == line }
}

fn describe_act(act: Act) -> Text {
  "{act.name}: {act.kind.name} {act.sleep} {act.food} {act.laundry} {act.pride}"
}

fn describe_avenue(avenue: Avenue) -> Text {
  days = (avenue.puzzle().setup.almanac else panic("every avenue has one")).map(day => {
    weather: Text = match day.weather {
      :fair => "fair"
      :rain => "rain"
      :wind(from) => "wind from {from.name}"
    }

    if day.out is some(side) { "{weather} and {side.name} out" } else { weather }
  })

  "{avenue.name}: {describe_puzzle(avenue.puzzle())} | {days.join(", ")}"
}

fn describe_puzzle(puzzle: Puzzle) -> Text {
  setup = puzzle.setup
  owed = Feud(setup).owed
  towers = Side.all.map(side => {
    tower = setup.towers.at(side)
    weights = Concern.all.map(concern => "{tower.standards.weight(concern)}").join("")
    "{puzzle.houses.at(side).title} {weights} owed {owed.at(side)}: {names(tower.revenges)}"
  })

  accident = "{setup.accident.act.name} {setup.accident.loser.name}"
  "{puzzle.name} | {towers.join(" | ")} | {accident} | {names(setup.hand)} | {puzzle.known.size} known | {puzzle.fewest_days} days"
}

fn names(acts: [Act]) -> Text { acts.map(act => act.name).join(" ") }
