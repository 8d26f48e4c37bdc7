// What makes a puzzle fair to play. These checks share no code with the solver or the generator.
import ./feud { Feud }
import ./round { Incident }
import ./sides { Side }
import ./puzzle { Puzzle }
import ./tower { Standards }

pub fn expect_fair(puzzle: Puzzle) {
  feud = Feud(puzzle.setup)
  for side in Side.all {
    (us, them) = (feud.towers.at(side), feud.towers.at(side.other()))
    expect feud.owed.at(side) > 0
    expect us.revenges.all(act => them.worth(act) > us.worth(act))
    expect standards_that_fit(feud, side) == [us.standards]
  }

  expect feud.hand.all(act => act.kind != :revenge)

  // Playing a card would take its twin out of the hand too.
  expect Set.of(feud.hand).size == feud.hand.size
  expect puzzle.houses.west != puzzle.houses.east
}

fn standards_that_fit(feud: Feud, side: Side) -> List<Standards> {
  account = feud.account(side)
  var found = List<Standards>()
  for n in 0..625 {
    guess = Standards(1 + n % 5, 1 + n / 5 % 5, 1 + n / 25 % 5, 1 + n / 125)
    if account.all(entry => guess.worth(entry.incident.act) == entry.points.abs()) {
      found.push(guess)
    }
  }

  found
}

// Tries every way of spending the days.
pub fn can_end_within(feud: Feud, days: Int) -> Bool {
  if feud.is_at_peace() { return true }
  if days == 0 { return false }

  var deeds: List<Incident?> = [none]
  for act in feud.hand {
    for loser in Side.all { deeds.push(Incident { act, loser }) }
  }

  for deed in deeds {
    var next = copy feud
    next.play(deed) catch _ { continue }
    if can_end_within(next, days - 1) { return true }
  }

  false
}
