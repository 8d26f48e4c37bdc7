// Finds the quickest way to peace, for hints, for each puzzle's target and for making new streets.
part proofs/solver

import ./acts { Act }
import ./almanac { Weather, day_in }
import ./feud { Feud, is_allowed, is_willing, spent_after, week }
import ./round { Conditions, Incident, Owed, Spent, is_peace, play_round }
import ./sides { Both, Side }
import ./tower { Tower }

// A deed for each day, or none for a day on which the caretaker does nothing.
pub type Plan = List<Incident?>

data Position { day: Int, owed: Owed, hand: List<Act>, spent: Spent }

fn Position.new(feud: Feud) -> Position {
  Position { day: feud.days_used(), owed: feud.owed, hand: feud.hand, spent: feud.spent }
}

fn Position.conditions(self, feud: Feud) -> Conditions {
  Conditions { day: day_in(feud.almanac, @day), spent: @spent }
}

fn Position.weather(self, feud: Feud) -> Weather { day_in(feud.almanac, @day).weather }

// Where a day leads, or none if it can't be played.
spec fn day_after(feud: Feud, from: Position, deed: Incident?) -> Position? {
  if is_peace(from.owed) or not is_allowed(from.owed, from.hand, from.weather(feud), deed) {
    return none
  }

  // The accounts or the days would have to overflow for this to be so.
  if not (play_round(feud.towers, from.conditions(feud), from.owed, deed) returns _) { return none }
  if from.day == Int.max_value() { return none }

  round = play_round(feud.towers, from.conditions(feud), from.owed, deed)
  Position {
    day: from.day + 1,
    owed: round.dawn,
    hand: from.hand.filter(act => deed?.act != some(act)),
    spent: spent_after(feud.towers, feud.almanac, from.day, round),
  }
}

spec fn end_of(feud: Feud, plan: [Incident?]) -> Position? {
  if plan.size == 0 { return Position(feud) }
  day_after(feud, try end_of(feud, plan[..plan.size - 1]), plan[plan.size - 1])
}

spec fn makes_peace(feud: Feud, plan: [Incident?]) -> Bool {
  end_of(feud, plan) is some(end) and is_peace(end.owed)
}

// Every revenge is worth at least as much to its victim as to its taker. Each puzzle is tested for
// it.
spec fn has_only_outrages(towers: Both<Tower>) -> Bool {
  (every act in towers.west.revenges { towers.east.worth(act) >= towers.west.worth(act) })
    and (every act in towers.east.revenges { towers.west.worth(act) >= towers.east.worth(act) })
}

pub fn quickest_peace(feud: Feud, most_days: Int = week) -> Plan? {
  // This says 7 and not `week`, to stay independent of the code.
  spec limit = min(most_days, 7 - feud.days_used())

  // Its plan can be played, and makes peace in time.
  claim if result is some(plan) { makes_peace(feud, plan) and plan.size <= max(0, limit) }

  // It never misses a way to peace, or a quicker one.
  claim if has_only_outrages(feud.towers) {
    every rival: Plan {
      if makes_peace(feud, rival) and rival.size <= limit {
        result is some(plan) and plan.size <= rival.size
      }
    }
  }

  if feud.is_at_peace() { return List<Incident?>() }

  var reached = Map<Position, Plan>()
  reached[Position(feud)] = []
  for days_left in reverse 0..min(most_days, week - feud.days_used()) {
    invariant are_ways(feud, reached, limit - days_left)
    invariant misses_nothing(feud, reached, limit - days_left, limit)

    var tomorrow = Map<Position, Plan>()
    for position, plan in reached {
      invariant are_ways(feud, tomorrow, limit - days_left)
      invariant every done, _ in reached {
        _rest.has(done)
          or every deed: Incident? { is_explored(feud, done, deed, tomorrow, days_left) }
      }

      spec before = tomorrow
      choices = position.choices(position.weather(feud))
      for at, deed in choices {
        invariant are_ways(feud, tomorrow, limit - days_left)
        invariant every kept: Position {
          if before.has(kept) { tomorrow.has(kept) }
        }

        invariant every tried in choices[..at] {
          is_explored(feud, position, tried, tomorrow, days_left)
        }

        next = position.after(feud, deed)
        proof one_more_day(feud, plan, deed)
        if is_peace(next.owed) { return plan + [deed] }
        if next.has_hope(feud.towers, days_left) and not tomorrow.has(next) {
          tomorrow[next] = plan + [deed]
        }
      }
    }

    proof still_misses_nothing(feud, reached, tomorrow, days_left, limit)
    reached = tomorrow
  }

  none
}

fn Position.choices(self, weather: Weather) -> List<Incident?> {
  claim every deed: Incident? { result.has(deed) == is_allowed(@owed, @hand, weather, deed) }

  var choices = List<Incident?>()
  for act in @hand {
    for loser in Side.all {
      deed = Incident { act, loser }
      if is_willing(@owed, deed) and weather.allows(deed) { choices.push(deed) }
    }
  }

  choices.push(none)
  choices
}

fn Position.after(self, feud: Feud, deed: Incident?) -> Position {
  claim if not is_peace(@owed) and is_allowed(@owed, @hand, @weather(feud), deed) {
    day_after(feud, self, deed) == some(result)
  }

  round = play_round(feud.towers, @conditions(feud), @owed, deed)
  Position {
    day: @day + 1,
    owed: round.dawn,
    hand: @hand.filter(act => deed?.act != some(act)),
    spent: spent_after(feud.towers, feud.almanac, @day, round),
  }
}

// At peace the two claims add up to nothing or less, and a deed lowers their sum by at most the
// towers' disagreement over it. This relies on every revenge being an outrage, which raises the
// sum.
fn Position.has_hope(self, towers: Both<Tower>, days_left: Int) -> Bool {
  proved require days_left >= 0
  claim if is_hopeful(towers, self, days_left) { result }

  bargains = @hand.map(act => (towers.west.worth(act) - towers.east.worth(act)).abs()).sorted()
  proof best_bargains(towers, self, days_left, bargains)
  @owed.west + @owed.east <= bargains[max(0, bargains.size - days_left)..].sum()
}
