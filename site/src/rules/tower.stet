// How one tower values an act, and how it picks a revenge.
import ./acts { Act, Concern }

pub const max_weight = 5

// The points that a tower gives to each unit of a concern.
pub type Weight = Int where 1 <= it <= max_weight

pub data Standards { sleep: Weight, food: Weight, laundry: Weight, pride: Weight }

pub fn Standards.new(sleep: Weight, food: Weight, laundry: Weight, pride: Weight) -> Standards {
  Standards { sleep, food, laundry, pride }
}

pub fn Standards.weight(self, concern: Concern) -> Weight {
  match concern {
    :sleep => @sleep
    :food => @food
    :laundry => @laundry
    :pride => @pride
  }
}

// A tower is consistent because this isn't told who did the act, or when.
pub fn Standards.worth(self, act: Act) -> Int {
  claim result == Concern.all.sum(concern => @weight(concern) * act.amount(concern))

  // Nothing is too small to be written down.
  claim result >= 1

  @sleep * act.sleep + @food * act.food + @laundry * act.laundry + @pride * act.pride
}

pub type Revenges = List<Act> where it.size > 0 and it.all(act => act.kind == :revenge)

pub data Tower { standards: Standards, revenges: Revenges }

pub fn Tower.new(standards: Standards, revenges: Revenges) -> Tower {
  Tower { standards, revenges }
}

pub fn Tower.worth(self, act: Act) -> Int { @standards.worth(act) }

// No other revenge that's left is nearer to the amount, and none that's just as near is worth less
// to this tower. Of two that are worth the same it's always the first, and saved weeks depend on
// that.
pub spec fn Tower.is_nearest(self, act: Act, owed: Int, spent: [Act]) -> Bool {
  miss = (@worth(act) - owed).abs()
  @revenges.has(act) and not spent.has(act) and every i, other in @revenges {
    other_miss = (@worth(other) - owed).abs()
    spent.has(other)
      or miss < other_miss
      or (miss == other_miss and @worth(act) < @worth(other))
      or (@worth(act) == @worth(other) and @revenges[..i + 1].has(act))
  }
}

pub spec fn Tower.has_nothing_left(self, spent: [Act]) -> Bool {
  every act in @revenges { spent.has(act) }
}

// What this tower does when it believes that it's owed so much.
pub fn Tower.revenge_for(self, owed: Int, spent: [Act] = []) -> Act? {
  claim (result is none) == (owed <= 0 or @has_nothing_left(spent))
  claim if result is some(act) { @is_nearest(act, owed, spent) }

  if owed <= 0 { return none }

  // The spent ones come last, so one of those is the best only if there's no other.
  best = try @revenges.min_by(act => (spent.has(act), (@worth(act) - owed).abs(), @worth(act)))
  if spent.has(best) { none } else { best }
}

// These are the two promises that the page makes about ties, in the order that it makes them.
pub proof fn ties_go_as_told(tower: Tower, owed: Int, owed_later: Int, spent: [Act]) {
  claim if tower.revenge_for(owed, spent: spent) is some(act) {
    every other in tower.revenges {
      is_as_near = (tower.worth(other) - owed).abs() == (tower.worth(act) - owed).abs()
      if is_as_near and not spent.has(other) { tower.worth(act) <= tower.worth(other) }
    }
  }

  claim if tower.revenge_for(owed, spent: spent) is some(act)
      and tower.revenge_for(owed_later, spent: spent) is some(later) {
    if tower.worth(act) == tower.worth(later) { act == later }
  }
}
