// What the caretaker thinks a tower's standards are. It may be blank, and it may be wrong.
import json { Json }
import ./acts { Act, Concern }
import ./feud { Feud }
import ./round { Incident, Round, play_round }
import ./sides { Both }
import ./tower { Standards, Tower, Weight }

pub data Notes {
  sleep: Weight? = none,
  food: Weight? = none,
  laundry: Weight? = none,
  pride: Weight? = none,
}

pub Notes is Json

pub fn Notes.at(self, concern: Concern) -> Weight? {
  match concern {
    :sleep => @sleep
    :food => @food
    :laundry => @laundry
    :pride => @pride
  }
}

pub fn Notes.set(edit self, concern: Concern, weight: Weight?) {
  match concern {
    :sleep => @sleep = weight
    :food => @food = weight
    :laundry => @laundry = weight
    :pride => @pride = weight
  }
}

// This is none if the act touches a concern that's still blank.
pub fn Notes.worth(self, act: Act) -> Int? {
  var worth = 0
  for concern in act.concerns() { worth += act.amount(concern) * (try @at(concern)) }
  worth
}

// The tower as the caretaker imagines it, once nothing is blank.
fn Notes.imagine(self, tower: Tower) -> Tower? {
  Tower { ..tower, standards: Standards(try @sleep, try @food, try @laundry, try @pride) }
}

spec fn Notes.are_right(self, tower: Tower) -> Bool {
  every concern: Concern { @at(concern) == some(tower.standards.weight(concern)) }
}

// What a deed would lead to if the notes were right.
pub fn forecast(feud: Feud, notes: Both<Notes>, deed: Incident?) -> Round? {
  claim if notes.west.are_right(feud.towers.west) and notes.east.are_right(feud.towers.east) {
    result == some(play_round(feud.towers, feud.owed, deed))
  }

  west = try notes.west.imagine(feud.towers.west)
  east = try notes.east.imagine(feud.towers.east)
  play_round(Both { west, east }, feud.owed, deed)
}
