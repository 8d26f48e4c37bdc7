import ./fairness { expect_fair }
import ./feud { Feud, past_rounds }
import ./model { first_morning }
import ./plans { expect_settled_in_fewest_days }
import ./sides { Side }
import ./solver { quickest_peace }
import ./streets { named_streets }

test "every avenue is fair, as the streets are" {
  puzzle = Avenue.all[each(0..12)].puzzle()
  expect_fair(puzzle)

  // The numbered streets are also held to these.
  feud = Feud(puzzle.setup)
  history = feud.account(:west).map(entry => entry.incident.act)
  expect min(feud.owed.west, feud.owed.east) >= 5 and Set.of(history).size >= history.size - 1
}

test "every avenue can be settled in the days that it says, and no sooner" {
  set_time_limit(120s)
  puzzle = Avenue.all[each(0..12)].puzzle()
  expect first_morning(puzzle.setup).days_to_peace(puzzle.setup) == some(puzzle.fewest_days)
  expect_settled_in_fewest_days(puzzle)
}

test "the fewest days never fall, from three to seven" {
  days = Avenue.all.map(avenue => avenue.fewest_days)
  expect days.size == 12 and days == days.sorted() and days[0] == 3 and days[11] == 7
}

test "from the fifth avenue on, taking the best forecast each morning always loses" {
  setup = Avenue.all[each(4..12)].setup()
  expect not first_morning(setup).can_win_greedily(setup)

  // The same player can win the first.
  expect first_morning(Avenue.conjurer.setup()).can_win_greedily(Avenue.conjurer.setup())
}

test "no avenue shares its name or a tower's with any other place" {
  // The numbered streets borrow the named streets' towers.
  puzzles = named_streets + Avenue.all.map(avenue => avenue.puzzle())
  names = puzzles.flat_map(puzzle => {
    [puzzle.name, Text(puzzle.houses.west.title), Text(puzzle.houses.east.title)]
  })

  expect Set.of(names).size == 3 * 18
}

test "the first almanac is blank, the next three have one thing each, and the rest have all three" {
  contents = Avenue.all.map(avenue => {
    days = avenue.setup().almanac else panic("every avenue has one")
    (
      days.any(day => day.weather == :rain),
      days.any(day => day.weather is :wind(_)),
      days.any(day => day.out is not none),
    )
  })

  expect contents[..4]
    == [(false, false, false), (true, false, false), (false, true, false), (false, false, true)]
  expect contents[4..].all(kinds => kinds == (true, true, true))
}

test "a week allows the moves that the model does, and they lead where it says" (
  avenue: Avenue,
  picks: [u8; 7],
) {
  setup = avenue.setup()
  var feud = Feud(setup), morning = first_morning(setup)
  for pick in picks {
    moves = morning.moves(setup)
    expect feud.is_over() == moves.is_empty()
    if moves.is_empty() { return }
    for act in setup.hand {
      for loser in Side.all {
        deed = Incident { act, loser }
        expect (feud.refusal(deed) is none) == moves.any(move => move.0 == deed)
      }
    }

    (deed, next) = moves[Int(pick) % moves.size]
    feud.play(deed)
    morning = next
    expect feud.owed == morning.owed
    for side in Side.all {
      for i, act in setup.towers.at(side).revenges {
        expect feud.spent.at(side).has(act) == morning.spent.at(side)[i]
      }
    }
  }
}

test "the solver agrees with the model, after any one step off its own plan" (
  avenue: Avenue,
  followed: u8,
  pick: u8,
) {
  set_time_limit(120s)
  setup = avenue.setup()
  var feud = Feud(setup), morning = first_morning(setup)
  way = quickest_peace(feud) else []
  strays_on = Int(followed) % way.size
  for day in 0..=strays_on {
    moves = morning.moves(setup)
    (deed, next) = if day < strays_on {
      moves.first_where(move => move.0 == way[day]) else panic("the model refuses the plan")
    } else {
      moves[Int(pick) % moves.size]
    }

    feud.play(deed)
    morning = next
  }

  plan = quickest_peace(feud)
  expect plan.map(days => days.size) == morning.days_to_peace(setup)
  for deed in plan else [] { feud.play(deed) }
  expect feud.is_at_peace() == (plan is not none)
}

test "sweeping all week on Weathervane Avenue uses up every revenge" {
  var feud = Feud(Avenue.weathervane.setup())
  for _ in 0..7 { feud.play(none) }
  nights = feud.rounds[past_rounds..]
  expect nights.map(night => night.revenge.west)
    == [:mice, :rooster, none, :goat, :pie, :salt, none]
  expect nights.map(night => night.revenge.east)
    == [:fireworks, none, :review, :limerick, :kippers, :bloomers, none]
  expect nights.map(night => (night.dawn.west, night.dawn.east))
    == [(23, 22), (10, 37), (27, 21), (34, 23), (42, 25), (50, 26), (50, 26)]
}
