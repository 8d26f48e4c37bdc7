// What the caretaker thinks a tower's standards are. It may be blank, and it may be wrong.
import json { Json }
import ./acts { Act, Concern }
import ./feud { Feud }
import ./round { Incident, Round, play_round }
import ./sides { Both, Side }
import ./tower { Standards, Tower, Weight, max_weight }

pub data Notes {
  sleep: Weight? = none,
  food: Weight? = none,
  laundry: Weight? = none,
  pride: Weight? = none,
}

pub Notes is Json

pub fn Notes.at(self, concern: Concern) -> Weight? {
  match concern {
    :sleep => @sleep
    :food => @food
    :laundry => @laundry
    :pride => @pride
  }
}

pub fn Notes.set(edit self, concern: Concern, weight: Weight?) {
  claim every other: Concern {
    @at(other) == if other == concern { weight } else { old @at(other) }
  }

  match concern {
    :sleep => @sleep = weight
    :food => @food = weight
    :laundry => @laundry = weight
    :pride => @pride = weight
  }
}

// An act has at most 6 units of each of the four concerns.
pub spec fn is_price(figure: Int) -> Bool { 1 <= figure <= 4 * 6 * max_weight }

// This is none if the act touches a concern that's still blank.
pub fn Notes.worth(self, act: Act) -> Int? {
  claim (result is none)
    == any concern: Concern { act.amount(concern) > 0 and @at(concern) is none }
  claim if result is some(figure) {
    figure
      == act.sleep * (@sleep else 0)
        + act.food * (@food else 0)
        + act.laundry * (@laundry else 0)
        + act.pride * (@pride else 0)
  }

  claim if result is some(figure) { is_price(figure) }

  var worth = 0
  for concern in act.concerns() { worth += act.amount(concern) * (try @at(concern)) }
  worth
}

// Those that have no price come first.
pub fn Notes.cheapest_first(self, acts: [Act]) -> List<Act> {
  claim is_permutation(result, acts)

  // The notes and the table of acts settle every place, so the order that a puzzle happens to list
  // them in can't give away their true worth.
  claim every i in 1..result.size {
    (before, after) = (@worth(result[i - 1]) else 0, @worth(result[i]) else 0)
    before < after or (before == after and Int(result[i - 1]) <= Int(result[i]))
  }

  acts.sorted_by(act => (@worth(act) else 0, Int(act)))
}

// The tower as the caretaker imagines it, once nothing is blank.
fn Notes.imagine(self, tower: Tower) -> Tower? {
  Tower { ..tower, standards: Standards(try @sleep, try @food, try @laundry, try @pride) }
}

spec fn Notes.are_right(self, tower: Tower) -> Bool {
  every concern: Concern { @at(concern) == some(tower.standards.weight(concern)) }
}

spec fn Notes.are_full(self) -> Bool {
  every concern: Concern { @at(concern) is not none }
}

// A chronicle never crosses out a right guess, and a card never misprices one.
pub proof fn right_notes_fit(notes: Notes, tower: Tower, act: Act) {
  require notes.are_right(tower)
  claim notes.worth(act) == some(tower.worth(act))
}

// What a deed would lead to if the notes were right.
pub fn forecast(feud: Feud, notes: Both<Notes>, deed: Incident?) -> Round? {
  spec today = feud.today()
  claim (result is not none)
    == (notes.west.are_full() and notes.east.are_full() and today.day.weather.allows(deed))
  claim if notes.west.are_right(feud.towers.west) and notes.east.are_right(feud.towers.east) {
    if result is some(round) { round == play_round(feud.towers, today, feud.owed, deed) }
  }

  // However wrong the notes are, it foretells no spent revenge, and none by a tower that's out.
  claim every side: Side {
    if result is some(round) and round.revenge.at(side) is some(act) {
      not feud.spent.at(side).has(act) and today.day.out != some(side)
    }
  }

  conditions = feud.today()
  if not conditions.day.weather.allows(deed) { return none }
  west = try notes.west.imagine(feud.towers.west)
  east = try notes.east.imagine(feud.towers.east)
  play_round(Both { west, east }, conditions, feud.owed, deed)
}

// The forecast can't give the puzzle away. Feuds that look alike to the player get the same one,
// whatever their towers' true standards are. With the claim above, it's the round that would be
// played by towers whose standards were the notes.
pub proof fn forecast_ignores_true_standards(
  feud: Feud,
  other: Feud,
  notes: Both<Notes>,
  deed: Incident?,
) {
  require feud.owed == other.owed and feud.today() == other.today()
  require feud.towers.west.revenges == other.towers.west.revenges
  require feud.towers.east.revenges == other.towers.east.revenges
  claim forecast(feud, notes, deed) == forecast(other, notes, deed)
}
