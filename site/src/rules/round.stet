// A round is a day, on which one thing may happen, and then a night, in which the towers get even.
import json { Json }
import ./acts { Act }
import ./almanac { Day }
import ./sides { Both, Side }
import ./tower { Tower }

// The loser is the tower that gives a favor or a repayment, or suffers a mishap or a revenge.
pub data Incident { act: Act, loser: Side }
pub Incident is Json

// What each tower believes it's owed. Below zero, it admits to a debt.
pub type Owed = Both<Int>

pub fn is_peace(owed: Owed) -> Bool {
  claim result == not any side: Side { owed.at(side) > 0 }

  owed.west <= 0 and owed.east <= 0
}

// What an incident adds to one tower's account.
pub fn points(towers: Both<Tower>, side: Side, incident: Incident) -> Int {
  claim result.abs() == towers.at(side).standards.worth(incident.act)
  claim (result > 0) == (side == incident.loser)

  worth = towers.at(side).worth(incident.act)
  if side == incident.loser { worth } else { -worth }
}

// A tower that has had a mishap spends the night clearing up.
fn is_busy(side: Side, deed: Incident?) -> Bool {
  deed is some(incident) and incident.act.kind == :mishap and incident.loser == side
}

// The revenges that each tower can't take again.
pub type Spent = Both<List<Act>>

// What an avenue adds to a round. On a street, and in the sixty years, it's blank.
pub data Conditions { day: Day = Day {}, spent: Spent = Both { west: [], east: [] } }

pub data Round {
  conditions: Conditions,
  morning: Owed,
  deed: Incident?,
  dusk: Owed,
  revenge: Both<Act?>,
  dawn: Owed,
}

pub fn Round.revenge_by(self, side: Side) -> Incident? {
  // A revenge is the one that its tower chose, and never falls on that tower itself.
  claim result?.act == @revenge.at(side)
  claim result?.loser != some(side)

  Incident { act: try @revenge.at(side), loser: side.other() }
}

pub fn Round.incidents(self) -> List<Incident> {
  // Nothing is left out or made up, and the day comes before the night.
  claim result == listed(@deed) + listed(@revenge_by(:west)) + listed(@revenge_by(:east))

  var incidents = List<Incident>()
  if @deed is some(deed) { incidents.push(deed) }
  if @revenge_by(:west) is some(revenge) { incidents.push(revenge) }
  if @revenge_by(:east) is some(revenge) { incidents.push(revenge) }
  incidents
}

pub spec fn listed(incident: Incident?) -> [Incident] {
  if incident is some(happened) { [happened] } else { [] }
}

// The rules of the feud, as they bind one tower for one round.
pub spec fn Round.is_lawful_for(self, towers: Both<Tower>, side: Side) -> Bool {
  by_day = if @deed is some(deed) { points(towers, side, deed) } else { 0 }
  in_all = @incidents().sum(incident => points(towers, side, incident))
  owed = @dusk.at(side)

  // This is said afresh, since a slip in `is_busy` would otherwise change the rule too.
  had_mishap = @deed?.act.kind == some(:mishap) and @deed?.loser == some(side)
  is_free = not had_mishap and @conditions.day.out != some(side)
  spent = @conditions.spent.at(side)
  retaliates_rightly = match @revenge.at(side) {
    some(act) => owed > 0 and is_free and towers.at(side).is_nearest(act, owed, spent)
    none => owed <= 0 or not is_free or towers.at(side).has_nothing_left(spent)
  }

  owed == @morning.at(side) + by_day
    and @dawn.at(side) == @morning.at(side) + in_all
    and retaliates_rightly
}

pub type Excuse = busy | out | nothing_left

// Why a tower that was owed at dusk didn't strike.
pub fn Round.excuse(self, side: Side) -> Excuse? {
  if @dusk.at(side) <= 0 or @revenge.at(side) is not none { return none }
  if is_busy(side, @deed) { return :busy }
  if @conditions.day.out == side { :out } else { :nothing_left }
}

// The reason that's given is true, and is the first that applies.
pub proof fn excuses_are_true(round: Round, towers: Both<Tower>, side: Side) {
  require round.is_lawful_for(towers, side)
  claim round.excuse(side)
    == if round.dusk.at(side) <= 0 {
      none
    } else if round.deed?.act.kind == some(:mishap) and round.deed?.loser == some(side) {
      some(Excuse.busy)
    } else if round.conditions.day.out == some(side) {
      some(Excuse.out)
    } else if towers.at(side).has_nothing_left(round.conditions.spent.at(side)) {
      some(Excuse.nothing_left)
    } else {
      none
    }
}

pub fn play_round(
  towers: Both<Tower>,
  conditions: Conditions,
  morning: Owed,
  deed: Incident?,
) -> Round {
  claim result.conditions == conditions and result.morning == morning and result.deed == deed
  claim result.is_lawful_for(towers, :west) and result.is_lawful_for(towers, :east)

  // A peace that's made by day is never broken in the night.
  claim if is_peace(result.dusk) { result.dawn == result.dusk }

  dusk = entered(towers, morning, deed)

  // Both towers make up their minds at dusk, so neither knows what the other is about to do.
  revenge = Both {
    west: plot(towers, conditions, :west, dusk, deed),
    east: plot(towers, conditions, :east, dusk, deed),
  }

  var round = Round { conditions, morning, deed, dusk, revenge, dawn: dusk }
  round.dawn = entered(towers, round.dawn, round.revenge_by(:west))
  round.dawn = entered(towers, round.dawn, round.revenge_by(:east))
  round
}

fn plot(
  towers: Both<Tower>,
  conditions: Conditions,
  side: Side,
  dusk: Owed,
  deed: Incident?,
) -> Act? {
  if is_busy(side, deed) or conditions.day.out == side { return none }
  towers.at(side).revenge_for(dusk.at(side), spent: conditions.spent.at(side))
}

fn entered(towers: Both<Tower>, owed: Owed, incident: Incident?) -> Owed {
  happened = incident else return owed
  Both {
    west: owed.west + points(towers, :west, happened),
    east: owed.east + points(towers, :east, happened),
  }
}
