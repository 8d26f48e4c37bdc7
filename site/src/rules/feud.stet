// A whole feud: sixty years of getting even, and then the caretaker's week.
import ./acts { Act }
import ./almanac { Almanac, Weather, day_in }
import ./round { Conditions, Incident, Owed, Round, Spent, is_peace, play_round, points }
import ./sides { Both, Side }
import ./tower { Tower }

// The sixty years are told as this many rounds.
pub const past_rounds = 5

// Claims write 7 and not `week`, so that a slip in this can't change the rule along with the code.
pub const week = 7

// All that's needed to set up a feud: who they are, how it began, and what the caretaker can do.
pub data Setup {
  towers: Both<Tower>,
  accident: Incident,
  hand: List<Act>,
  // Only an avenue has one. Even a blank one means that revenges are spent.
  almanac: Almanac? = none,
}

pub type Refusal = at_peace | out_of_time | not_in_hand | unwilling | weather

// One line of a tower's account.
pub data Entry { round: Int, incident: Incident, points: Int }

pub type Feud {
  pub readonly towers: Both<Tower>,
  pub readonly almanac: Almanac?,
  pub readonly hand: List<Act>,
  pub readonly rounds: List<Round>,
  pub readonly owed: Owed,
  pub readonly spent: Spent,
}
  claim every round in @rounds {
    round.is_lawful_for(@towers, :west) and round.is_lawful_for(@towers, :east)
  }
  // The accounts open at nothing, and nothing is added or forgotten between rounds.
  claim every i in 0..@rounds.size { @rounds[i].morning == owed_before(@rounds, i) }
  claim @owed == owed_before(@rounds, @rounds.size)
  claim @owed.west == total(@towers, :west, @rounds)
    and @owed.east == total(@towers, :east, @rounds)
  // No week has an eighth day.
  claim @rounds.size <= past_rounds + 7
  // Each round has its own day of the almanac, and keeps to its weather.
  claim every i, round in @rounds {
    round.conditions.day == day_in(@almanac, i - past_rounds)
      and round.conditions.day.weather.allows(round.deed)
  }
  claim every i, round in @rounds {
    is_spent_before(round.conditions.spent, @almanac, @rounds, i)
  }
  claim is_spent_before(@spent, @almanac, @rounds, @rounds.size)
  claim @spent.west.all(act => @towers.west.revenges.has(act))
    and @spent.east.all(act => @towers.east.revenges.has(act))

// What's spent is just what each tower has taken earlier in an avenue's week.
pub spec fn is_spent_before(spent: Spent, almanac: Almanac?, rounds: [Round], index: Int) -> Bool {
  every side: Side {
    every act: Act {
      spent.at(side).has(act)
        == (almanac is not none and any i in past_rounds..min(index, rounds.size) {
          rounds[i].revenge.at(side) == some(act)
        })
    }
  }
}

// This says what must never happen on an avenue, in the player's terms.
pub proof fn avenues_keep_their_word(feud: Feud, almanac: Almanac, day: Int, side: Side) {
  require feud.almanac == some(almanac) and 0 <= day < feud.days_used()

  spec round = feud.rounds[past_rounds + day]

  // No tower takes the same revenge twice in a week, or any on its night out.
  claim if round.revenge.at(side) is some(act) {
    almanac[day].out != some(side) and every earlier in 0..day {
      feud.rounds[past_rounds + earlier].revenge.at(side) != some(act)
    }
  }

  // No favor is sent in the rain, or against the wind.
  claim if round.deed is some(deed) and deed.act.kind == :favor and deed.loser == side {
    almanac[day].weather == :fair or almanac[day].weather == :wind(side)
  }
}

spec fn owed_before(rounds: [Round], index: Int) -> Owed {
  if 0 < index <= rounds.size { rounds[index - 1].dawn } else { Both { west: 0, east: 0 } }
}

spec fn total(towers: Both<Tower>, side: Side, rounds: [Round]) -> Int {
  rounds.sum(round => round.incidents().sum(incident => points(towers, side, incident)))
}

// The history isn't written by hand. It follows from the accident, by the rules that still hold.
pub fn Feud.new(setup: Setup) -> Feud {
  claim result.towers == setup.towers and result.hand == setup.hand
  claim result.almanac == setup.almanac and result.rounds.size == past_rounds

  // Nothing but the accident and the towers' revenges happened before the caretaker came.
  claim every i, round in result.rounds {
    round.deed == if i == 0 { some(setup.accident) } else { none }
  }

  var feud = Feud {
    towers: setup.towers,
    almanac: setup.almanac,
    hand: setup.hand,
    rounds: [],
    owed: Both { west: 0, east: 0 },
    spent: Both { west: [], east: [] },
  }

  feud.add_round(setup.accident)
  for _ in 1..past_rounds { feud.add_round(none) }
  feud
}

fn Feud.add_round(edit self, deed: Incident?) {
  proved require @rounds.size < past_rounds + 7
  proved require @today().day.weather.allows(deed)
  claim @towers == old @towers and @almanac == old @almanac and @hand == old @hand
  claim @rounds == old @rounds + [play_round(@towers, old @today(), old @owed, deed)]

  round = play_round(@towers, @today(), @owed, deed)
  proof one_more_night(self, round)
  @spent = spent_after(@towers, @almanac, @days_used(), round)
  @owed = round.dawn
  @rounds.push(round)
}

// These are kept in each tower's own order, so that the solver can tell when two weeks have met.
pub fn spent_after(towers: Both<Tower>, almanac: Almanac?, day: Int, round: Round) -> Spent {
  before = round.conditions.spent
  if almanac is none or day < 0 { return before }
  Both {
    west: towers.west.revenges.filter(act => before.west.has(act) or round.revenge.west == act),
    east: towers.east.revenges.filter(act => before.east.has(act) or round.revenge.east == act),
  }
}

proof fn one_more_night(feud: Feud, round: Round) {
  require round.conditions.spent == feud.spent
  require round.is_lawful_for(feud.towers, :west) and round.is_lawful_for(feud.towers, :east)

  spec spent = spent_after(feud.towers, feud.almanac, feud.days_used(), round)
  claim is_spent_before(spent, feud.almanac, feud.rounds + [round], feud.rounds.size + 1)

  is_spending = feud.almanac is not none and feud.days_used() >= 0
  prove every side: Side {
    every act: Act {
      spent.at(side).has(act)
        == (feud.spent.at(side).has(act) or (is_spending and round.revenge.at(side) == some(act)))
    }
  }

  prove (feud.rounds + [round])[feud.rounds.size] == round
  prove every i in 0..feud.rounds.size { (feud.rounds + [round])[i] == feud.rounds[i] }
}

pub fn Feud.today(self) -> Conditions {
  Conditions { day: day_in(@almanac, @days_used()), spent: @spent }
}

pub fn Feud.days_used(self) -> Int { @rounds.size - past_rounds }

pub fn Feud.is_at_peace(self) -> Bool {
  claim result == every side: Side { total(@towers, side, @rounds) <= 0 }

  is_peace(@owed)
}

pub fn Feud.is_over(self) -> Bool {
  claim result == (@is_at_peace() or @rounds.size == past_rounds + 7)

  @is_at_peace() or @days_used() >= week
}

// A tower that feels owed won't hear of making a repayment.
pub fn is_willing(owed: Owed, deed: Incident) -> Bool {
  deed.act.kind != :repayment or owed.at(deed.loser) <= 0
}

// The caretaker may do nothing, or play any card in hand either way round, except that a tower that
// feels owed won't repay, and the weather may stop a favor.
pub spec fn is_allowed(owed: Owed, hand: [Act], weather: Weather, deed: Incident?) -> Bool {
  done = deed else return true
  hand.has(done.act)
    and not (done.act.kind == :repayment and owed.at(done.loser) > 0)
    and weather.allows(deed)
}

pub fn Feud.refusal(self, deed: Incident?) -> Refusal? {
  claim (result is none)
    == (not @is_over() and is_allowed(@owed, @hand, @today().day.weather, deed))

  if @is_at_peace() { return :at_peace }
  if @days_used() >= week { return :out_of_time }
  incident = try deed
  if not @hand.has(incident.act) { return :not_in_hand }
  if not is_willing(@owed, incident) { return :unwilling }
  if not @today().day.weather.allows(deed) { return :weather }
  none
}

// Spends a day on a deed, or on nothing, and lets the night follow.
pub fn Feud.play(edit self, deed: Incident?) {
  claim fails == (old @refusal(deed) is not none)
  claim if old @is_over() { fails }
  claim if fails { identical(self, old self) }
  claim @towers == old @towers and @almanac == old @almanac
  claim if succeeds {
    @rounds == old @rounds + [play_round(@towers, old @today(), old @owed, deed)]
  }

  claim if succeeds and deed is some(done) { (old @hand).has(done.act) and not @hand.has(done.act) }

  // Every other card stays in hand, in its place, and none is added.
  claim if succeeds { @hand == (old @hand).filter(act => deed?.act != some(act)) }

  if @refusal(deed) is some(refusal) { fail refusal }
  if deed is some(done) { @hand.retain(act => act != done.act) }
  @add_round(deed)
}

// One tower's account, oldest first.
pub fn Feud.account(self, side: Side) -> List<Entry> {
  // The right side of this doesn't mention the tower, so both accounts list the same incidents.
  claim result.map(entry => entry.incident) == @rounds.flat_map(round => round.incidents())
  claim every entry in result { entry.points == points(@towers, side, entry.incident) }
  claim result.sum(entry => entry.points) == @owed.at(side)

  var entries = List<Entry>()
  for index, round in @rounds {
    invariant entries.sum(entry => entry.points) == total(@towers, side, @rounds[..index])

    incidents = round.incidents()
    spec carried = entries.sum(entry => entry.points)
    for at, incident in incidents {
      invariant entries.sum(entry => entry.points)
        == carried + incidents[..at].sum(earlier => points(@towers, side, earlier))

      entries.push(Entry { round: index, incident, points: points(@towers, side, incident) })
    }
  }

  entries
}
