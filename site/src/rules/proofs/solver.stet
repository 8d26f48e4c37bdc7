part of solver

// Each position is where its plan leads, after so many days and with no peace yet.
spec fn are_ways(feud: Feud, reached: Map<Position, Plan>, days: Int) -> Bool {
  every position, plan in reached {
    plan.size == days and end_of(feud, plan) == some(position) and not is_peace(position.owed)
  }
}

proof fn one_more_day(feud: Feud, plan: [Incident?], deed: Incident?) {
  claim if end_of(feud, plan) is some(end) {
    end_of(feud, plan + [deed]) == day_after(feud, end, deed)
  }
}

// Every plan that makes peace in time is longer than `days`, and is then at one of these positions.
spec fn misses_nothing(feud: Feud, reached: Map<Position, Plan>, days: Int, limit: Int) -> Bool {
  if not has_only_outrages(feud.towers) { return true }
  every rival: Plan {
    if makes_peace(feud, rival) and rival.size <= limit {
      0 <= days < rival.size
        and end_of(feud, rival[..days]) is some(position)
        and reached.has(position)
    }
  }
}

// The deed makes no peace, and where it leads has been kept unless that's hopeless.
spec fn is_explored(
  feud: Feud,
  from: Position,
  deed: Incident?,
  tomorrow: Map<Position, Plan>,
  days_left: Int,
) -> Bool {
  next = day_after(feud, from, deed) else return true
  not is_peace(next.owed) and (tomorrow.has(next) or not is_hopeful(feud.towers, next, days_left))
}

proof fn still_misses_nothing(
  feud: Feud,
  reached: Map<Position, Plan>,
  tomorrow: Map<Position, Plan>,
  days_left: Int,
  limit: Int,
) {
  require 0 <= days_left < limit
  require misses_nothing(feud, reached, limit - days_left - 1, limit)
  require every from, _ in reached {
    every deed: Incident? { is_explored(feud, from, deed, tomorrow, days_left) }
  }

  claim misses_nothing(feud, tomorrow, limit - days_left, limit)

  days = limit - days_left
  if not has_only_outrages(feud.towers) { return }
  prove every rival: Plan {
    if makes_peace(feud, rival) and rival.size <= limit {
      days < rival.size and end_of(feud, rival[..days]) is some(position) and tomorrow.has(position)
    }
  } by {
    stays_hopeful(feud, rival, days, days_left)
    if end_of(feud, rival[..days - 1]) is some(from) {
      prove is_explored(feud, from, rival[days - 1], tomorrow, days_left)
    }
  }
}

spec fn bargain(towers: Both<Tower>, act: Act) -> Int {
  (towers.west.worth(act) - towers.east.worth(act)).abs()
}

// For any `bar` that isn't negative, so many days' deeds can lower the two claims by no more than
// `bar` each, plus whatever the cards' bargains exceed it by. That's easier to follow from day to
// day than a sum of the best bargains, and at the right `bar` it's the same.
spec fn most_relief(towers: Both<Tower>, hand: [Act], days: Int, bar: Int) -> Int {
  days * bar + hand.sum(act => max(0, bargain(towers, act) - bar))
}

spec fn is_hopeful(towers: Both<Tower>, position: Position, days: Int) -> Bool {
  every bar: Int {
    bar < 0
      or position.owed.west + position.owed.east <= most_relief(towers, position.hand, days, bar)
  }
}

// A plan that makes peace in time never passes through a position that would be dropped.
proof fn stays_hopeful(feud: Feud, plan: [Incident?], days: Int, days_left: Int) {
  require has_only_outrages(feud.towers) and makes_peace(feud, plan)
  require 0 <= days <= plan.size <= days + days_left
  claim end_of(feud, plan[..days]) is some(position)
    and is_hopeful(feud.towers, position, days_left)
  decreases plan.size - days

  if days == plan.size { return }

  stays_hopeful(feud, plan, days + 1, days_left - 1)
  if end_of(feud, plan[..days]) is some(from) and end_of(feud, plan[..days + 1]) is some(next) {
    was_hopeful(feud, from, plan[days], next, days_left)
  }
}

proof fn was_hopeful(feud: Feud, from: Position, deed: Incident?, next: Position, days: Int) {
  require has_only_outrages(feud.towers) and day_after(feud, from, deed) == some(next)
  require is_hopeful(feud.towers, next, days - 1)
  claim is_hopeful(feud.towers, from, days)

  towers = feud.towers
  relief = if deed is some(done) { bargain(towers, done.act) } else { 0 }
  prove from.owed.west + from.owed.east <= next.owed.west + next.owed.east + relief
  prove every bar: Int {
    if bar >= 0 {
      most_relief(towers, next.hand, days - 1, bar) + relief
        <= most_relief(towers, from.hand, days, bar)
    }
  }
}

// The right bar is the best bargain that there's no day left for.
proof fn best_bargains(towers: Both<Tower>, position: Position, days: Int, bargains: [Int]) {
  require days >= 0
  require is_permutation(bargains, position.hand.map(act => bargain(towers, act)))
  require every j in 0..bargains.size {
    every i in 0..j { bargains[i] <= bargains[j] }
  }

  claim if is_hopeful(towers, position, days) {
    position.owed.west + position.owed.east <= bargains[max(0, bargains.size - days)..].sum()
  }

  cut = max(0, bargains.size - days)
  bar = if cut == 0 { 0 } else { bargains[cut - 1] }
  prove every x in bargains { x >= 0 }
  prove position.hand.sum(act => max(0, bargain(towers, act) - bar))
    == bargains.sum(x => max(0, x - bar))
  prove bargains[cut..].sum(x => max(0, x - bar))
    == bargains[cut..].sum() - (bargains.size - cut) * bar

  // So at this bar, the relief is just what `has_hope` adds up.
  prove most_relief(towers, position.hand, days, bar) == bargains[cut..].sum()
}

// The days that the claims speak of are the game's own. Nothing calls this.
pub fn day_after_is_play(feud: Feud, deed: Incident?) -> ProofOnly<Bool> fails nothing {
  claim result

  if feud.days_used() >= week { return proof_only(true) }
  today = Position(feud)
  var played = copy feud
  played.play(deed) catch _ { return proof_only(day_after(feud, today, deed) is none) }

  tomorrow = Position(played)
  proof_only(day_after(feud, today, deed) == some(tomorrow))
}
