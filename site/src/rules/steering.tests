import ./places { all_avenues, all_streets }
import ./sides { Side }

// By these notes, the rooster is worth 21, the socks 4 and the doorbell 10.
const light_sleepers = Notes { sleep: 5, food: 1, laundry: 2, pride: 3 }
const three: Revenges = [:rooster, :socks, :doorbell]

fn lines(notes: Notes, revenges: Revenges, spent: [Act] = []) -> List<Picked?> {
  revenges.map(act => when_picked(notes, revenges, spent, act))
}

fn range(least: Int, most: Int?) -> Picked? { Picked.when_owed(least, most) }

test "the ranges start at 1, and an amount that's just halfway goes to the cheaper revenge" {
  expect lines(light_sleepers, three) == [range(16, none), range(1, 7), range(8, 15)]
}

test "a spent revenge has no line, and the others close over its amounts" {
  expect lines(light_sleepers, three, spent: [:doorbell]) == [range(13, none), range(1, 12), none]
  expect lines(light_sleepers, three, spent: [:socks, :rooster]) == [none, none, range(1, none)]
  expect lines(light_sleepers, three, spent: three) == [none, none, none]
}

test "of three that are worth the same, two name the first that's left in the tower's own list" {
  notes = Notes { sleep: 2, food: 2, laundry: 2 }
  alike: Revenges = [:socks, :doorbell, :salt]
  expect lines(notes, alike) == [range(1, none), :passed_over(:socks), :passed_over(:socks)]
  expect lines(notes, alike, spent: [:socks]) == [none, range(1, none), :passed_over(:doorbell)]
}

test "there are no lines while a revenge that's left has no price" {
  notes = Notes { sleep: 5, laundry: 2 }
  expect lines(notes, three) == [none, none, none]
  expect lines(notes, three, spent: [:rooster]) == [none, range(1, 7), range(8, none)]
}

test "on every street and avenue, right notes give the amounts at which each revenge is taken" {
  set_time_limit(120s)
  for place in all_streets() + all_avenues() {
    towers = place.puzzle().setup.towers
    for side in Side.all { expect_true_lines(towers.at(side)) }
  }
}

// This asks the tower what it would do at each amount. No revenge is worth more than 35.
fn expect_true_lines(tower: Tower) {
  Standards { sleep, food, laundry, pride } = tower.standards
  notes = Notes { sleep, food, laundry, pride }
  for act in tower.revenges {
    amounts = List.filled_by(40, i => i + 1).filter(owed => tower.revenge_for(owed) == act)
    expected = if amounts.first() is some(least) {
      range(least, if amounts.has(40) { none } else { amounts.last() })
    } else {
      tower.revenge_for(tower.worth(act)).map(taken => Picked.passed_over(taken))
    }

    expect when_picked(notes, tower.revenges, [], act) == expected
  }
}
