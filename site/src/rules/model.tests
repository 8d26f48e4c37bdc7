// An avenue's week, written out plainly from its rules. It shares no code with the rounds, the feud
// or the solver.
import ./acts { Act, Concern }
import ./almanac { Day }
import ./feud { Setup }
import ./round { Incident }
import ./sides { Both, Side }

// `used` has a flag for each card that's played, and `spent` for each of a tower's revenges.
pub data Morning { day: Int, owed: Both<Int>, used: [Bool; 8], spent: Both<[Bool; 5]> }

pub fn first_morning(setup: Setup) -> Morning {
  nothing = Both { west: [false; 5], east: [false; 5] }
  var morning = Morning {
    day: 0,
    owed: Both { west: 0, east: 0 },
    used: [false; 8],
    spent: nothing,
  }

  for round in 0..5 {
    morning.pass(setup, Day {}, if round == 0 { setup.accident } else { none })
    morning.spent = nothing
  }

  morning
}

pub fn Morning.is_peaceful(self) -> Bool { max(@owed.west, @owed.east) <= 0 }

// Every move that may be made, and where it leads.
pub fn Morning.moves(self, setup: Setup) -> List<(Incident?, Morning)> {
  if @is_peaceful() or @day == 7 { return [] }

  today = (setup.almanac else panic("this models only avenues"))[@day]
  var swept = Morning { ..self, day: @day + 1 }
  swept.pass(setup, today, none)
  var moves: List<(Incident?, Morning)> = [(none, swept)]
  for card, act in setup.hand {
    for loser in Side.all {
      if @used[card] or (act.kind == :repayment and @owed.at(loser) > 0) { continue }
      if act.kind == :favor and today.weather != :fair and today.weather != :wind(loser) {
        continue
      }

      var next = Morning { ..self, day: @day + 1 }
      next.used[card] = true
      next.pass(setup, today, Incident { act, loser })
      moves.push((Incident { act, loser }, next))
    }
  }

  moves
}

fn Morning.pass(edit self, setup: Setup, today: Day, deed: Incident?) {
  if deed is some(done) { @enter(setup, done.act, done.loser) }
  dusk = copy @owed
  for side in Side.all {
    if dusk.at(side) <= 0 or today.out == side { continue }
    if deed is some(done) and done.act.kind == :mishap and done.loser == side { continue }

    revenges = setup.towers.at(side).revenges
    var best: (Int, Int, Int)? = none
    for i, act in revenges {
      if @spent.at(side)[i] { continue }
      value = worth(setup, side, act)
      rank = ((value - dusk.at(side)).abs(), value, i)
      if not (best is some(rival) and rival < rank) { best = rank }
    }

    (_, _, chosen) = best else continue
    @spent.at(side)[chosen] = true
    @enter(setup, revenges[chosen], side.other())
  }
}

fn Morning.enter(edit self, setup: Setup, act: Act, loser: Side) {
  @owed.at(loser) += worth(setup, loser, act)
  @owed.at(loser.other()) -= worth(setup, loser.other(), act)
}

fn worth(setup: Setup, side: Side, act: Act) -> Int {
  Concern.all.sum(concern => setup.towers.at(side).standards.weight(concern) * act.amount(concern))
}

// Tries everything, a day at a time.
pub fn Morning.days_to_peace(self, setup: Setup) -> Int? {
  if @is_peaceful() { return 0 }

  var mornings = Set.of([self])
  for days in 1..=7 - @day {
    var next_mornings = Set<Morning>()
    for morning in mornings {
      for (_, next) in morning.moves(setup) {
        if next.is_peaceful() { return days }
        if next.day < 7 { next_mornings.add(next) }
      }
    }

    mornings = next_mornings
  }

  none
}

// This player takes peace if it's offered, and otherwise any move whose dawn adds up to least.
pub fn Morning.can_win_greedily(self, setup: Setup) -> Bool {
  dawns = @moves(setup).map(move => move.1)
  least = dawns.map(dawn => dawn.owed.west + dawn.owed.east).min()
  dawns.any(dawn => dawn.is_peaceful())
    or dawns.any(dawn => dawn.owed.west + dawn.owed.east == least and dawn.can_win_greedily(setup))
}
