// The amounts that steer a tower to each of its revenges, going by the caretaker's notes.
import ./acts { Act }
import ./notes { Notes, is_price }
import ./tower { Revenges, Standards, Tower }

// Both ends of a range count, and the last range has no top.
pub type Picked = when_owed(least: Int, most: Int?) | passed_over(taken: Act)

// This isn't told the tower's true standards, so it can't give them away.
pub fn when_picked(notes: Notes, revenges: Revenges, spent: [Act], act: Act) -> Picked? {
  claim never panics
  claim (result is not none)
    == (revenges.has(act) and not spent.has(act) and are_priced(notes, revenges, spent))
  claim if result is some(:when_owed(least, most)) { 1 <= least <= (most else least) }

  // Of those that have one price, the first in the tower's own list gets the range.
  claim if result is some(:when_owed(_, _)) { is_first_at_its_price(notes, revenges, spent, act) }
  claim if result is some(:passed_over(taken)) {
    taken != act
      and notes.worth(taken) == notes.worth(act)
      and is_first_at_its_price(notes, revenges, spent, taken)
  }

  claim if result is some(:when_owed(_, _)) {
    every owed: Int {
      covers(result, owed)
        == (owed >= 1 and every other in revenges {
          spent.has(other) or holds_off(notes.worth(act) else 0, notes.worth(other) else 0, owed)
        })
    }
  }

  // A revenge that has no price could fall anywhere among the others.
  left = revenges.filter(other => not spent.has(other))
  if not left.has(act) or left.any(other => notes.worth(other) is none) { return none }

  price = try notes.worth(act)
  taken = try revenges.first_where(other => not spent.has(other) and notes.worth(other) == price)
  if taken != act { return :passed_over(taken) }
  range_of(price, left.filter_map(other => notes.worth(other)))
}

// The amounts to which no other price is nearer. One that's just halfway goes to the lower price.
fn range_of(price: Int, prices: [Int]) -> Picked {
  proved require is_price(price) and prices.all(other => is_price(other))
  claim result is :when_owed(least, most) and 1 <= least <= price <= (most else price)
  claim every owed: Int {
    covers(result, owed) == (owed >= 1 and every other in prices { holds_off(price, other, owed) })
  }

  below = prices.filter(other => other < price).max()
  above = prices.filter(other => other > price).min()
  least = if below is some(lower) { (lower + price) / 2 + 1 } else { 1 }
  :when_owed(least, above.map(higher => (price + higher) / 2))
}

// Whether a revenge at this price is at least as good a pick as one at the other.
spec fn holds_off(price: Int, other: Int, owed: Int) -> Bool {
  (miss, other_miss) = ((price - owed).abs(), (other - owed).abs())
  miss < other_miss or (miss == other_miss and price <= other)
}

spec fn is_first_at_its_price(notes: Notes, revenges: [Act], spent: [Act], act: Act) -> Bool {
  revenges.has(act) and not spent.has(act) and every i, other in revenges {
    spent.has(other) or notes.worth(other) != notes.worth(act) or revenges[..i + 1].has(act)
  }
}

spec fn are_priced(notes: Notes, revenges: [Act], spent: [Act]) -> Bool {
  every act in revenges { spent.has(act) or notes.worth(act) is not none }
}

// Whether the notes give each revenge that's left the price that this tower would.
spec fn are_priced_as(notes: Notes, tower: Tower, spent: [Act]) -> Bool {
  every act in tower.revenges { spent.has(act) or notes.worth(act) == some(tower.worth(act)) }
}

spec fn covers(line: Picked?, owed: Int) -> Bool {
  line is some(:when_owed(least, most)) and least <= owed <= (most else owed)
}

// The lines are true of any tower that the notes' prices are true of.
pub proof fn lines_are_true(notes: Notes, tower: Tower, spent: [Act], act: Act, owed: Int) {
  require are_priced_as(notes, tower, spent)

  spec line = when_picked(notes, tower.revenges, spent, act)
  claim covers(line, owed) == (tower.revenge_for(owed, spent: spent) == some(act))
  claim if line is some(:passed_over(taken)) {
    taken != act
      and tower.worth(taken) == tower.worth(act)
      and tower.revenge_for(tower.worth(act), spent: spent) == some(taken)
  }
}

// However wrong the notes are, a player who sees any line finds each amount in just one range.
pub proof fn no_gap_or_overlap(notes: Notes, revenges: Revenges, spent: [Act], owed: Int) {
  require owed >= 1 and any act: Act { when_picked(notes, revenges, spent, act) is not none }
  claim any act in revenges {
    every other: Act {
      covers(when_picked(notes, revenges, spent, other), owed) == (other == act)
    }
  }

  // No revenge that's left needs a blank note, so any weight will do for one.
  standards =
    Standards(notes.sleep else 1, notes.food else 1, notes.laundry else 1, notes.pride else 1)
  tower = Tower { standards, revenges }
  prove every act: Act {
    notes.worth(act) is none or notes.worth(act) == some(tower.worth(act))
  }

  taken = tower.revenge_for(owed, spent: spent)
  prove taken is some(nearest) and revenges.has(nearest)
  prove every act: Act {
    covers(when_picked(notes, revenges, spent, act), owed) == (taken == some(act))
  } by {
    lines_are_true(notes, tower, spent, act, owed)
  }
}
