// A whole feud: sixty years of getting even, and then the caretaker's week.
import ./acts { Act }
import ./round { Incident, Owed, Round, is_peace, play_round, points }
import ./sides { Both, Side }
import ./tower { Tower }

// The sixty years are told as this many rounds.
pub const past_rounds = 5
pub const week = 7

// All that's needed to set up a feud: who they are, how it began, and what the caretaker can do.
pub data Setup { towers: Both<Tower>, accident: Incident, hand: List<Act> }

pub type Refusal = at_peace | out_of_time | not_in_hand | unwilling

// One line of a tower's account.
pub data Entry { round: Int, incident: Incident, points: Int }

pub type Feud {
  pub readonly towers: Both<Tower>,
  pub readonly hand: List<Act>,
  pub readonly rounds: List<Round>,
  pub readonly owed: Owed,
}
  claim every round in @rounds {
    round.is_lawful_for(@towers, :west) and round.is_lawful_for(@towers, :east)
  }
  // The accounts open at nothing, and nothing is added or forgotten between rounds.
  claim every i in 0..@rounds.size { @rounds[i].morning == owed_before(@rounds, i) }
  claim @owed == owed_before(@rounds, @rounds.size)
  claim @owed.west == total(@towers, :west, @rounds)
    and @owed.east == total(@towers, :east, @rounds)
  // No week has an eighth day.
  claim @rounds.size <= past_rounds + 7

spec fn owed_before(rounds: [Round], index: Int) -> Owed {
  if 0 < index <= rounds.size { rounds[index - 1].dawn } else { Both { west: 0, east: 0 } }
}

spec fn total(towers: Both<Tower>, side: Side, rounds: [Round]) -> Int {
  rounds.sum(round => round.incidents().sum(incident => points(towers, side, incident)))
}

// The history isn't written by hand. It follows from the accident, by the rules that still hold.
pub fn Feud.new(setup: Setup) -> Feud {
  claim result.towers == setup.towers and result.hand == setup.hand
  claim result.rounds.size == past_rounds

  // Nothing but the accident and the towers' revenges happened before the caretaker came.
  claim every i, round in result.rounds {
    round.deed == if i == 0 { some(setup.accident) } else { none }
  }

  var feud = Feud {
    towers: setup.towers,
    hand: setup.hand,
    rounds: [],
    owed: Both { west: 0, east: 0 },
  }

  feud.add_round(setup.accident)
  for _ in 1..past_rounds { feud.add_round(none) }
  feud
}

fn Feud.add_round(edit self, deed: Incident?) {
  proved require @rounds.size < past_rounds + 7
  claim @towers == old @towers and @hand == old @hand
  claim @rounds == old @rounds + [play_round(@towers, old @owed, deed)]

  round = play_round(@towers, @owed, deed)
  @owed = round.dawn
  @rounds.push(round)
}

pub fn Feud.days_used(self) -> Int { @rounds.size - past_rounds }

pub fn Feud.is_at_peace(self) -> Bool {
  claim result == every side: Side { total(@towers, side, @rounds) <= 0 }

  is_peace(@owed)
}

pub fn Feud.is_over(self) -> Bool {
  claim result == (@is_at_peace() or @rounds.size == past_rounds + 7)

  @is_at_peace() or @days_used() >= week
}

// A tower that feels owed won't hear of making a repayment.
pub fn is_willing(owed: Owed, deed: Incident) -> Bool {
  deed.act.kind != :repayment or owed.at(deed.loser) <= 0
}

// The caretaker may do nothing, or play any card in hand either way round, except that a tower that
// feels owed won't repay.
pub spec fn is_allowed(owed: Owed, hand: [Act], deed: Incident?) -> Bool {
  done = deed else return true
  hand.has(done.act) and not (done.act.kind == :repayment and owed.at(done.loser) > 0)
}

pub fn Feud.refusal(self, deed: Incident?) -> Refusal? {
  claim (result is none) == (not @is_over() and is_allowed(@owed, @hand, deed))

  if @is_at_peace() { return :at_peace }
  if @days_used() >= week { return :out_of_time }
  incident = try deed
  if not @hand.has(incident.act) { return :not_in_hand }
  if not is_willing(@owed, incident) { return :unwilling }
  none
}

// Spends a day on a deed, or on nothing, and lets the night follow.
pub fn Feud.play(edit self, deed: Incident?) {
  claim fails == (old @refusal(deed) is not none)
  claim if old @is_over() { fails }
  claim if fails { identical(self, old self) }
  claim @towers == old @towers
  claim if succeeds {
    @rounds == old @rounds + [play_round(@towers, old @owed, deed)]
  }

  claim if succeeds and deed is some(done) { (old @hand).has(done.act) and not @hand.has(done.act) }

  // Every other card stays in hand, in its place, and none is added.
  claim if succeeds { @hand == (old @hand).filter(act => deed?.act != some(act)) }

  if @refusal(deed) is some(refusal) { fail refusal }
  if deed is some(done) { @hand.retain(act => act != done.act) }
  @add_round(deed)
}

// One tower's account, oldest first.
pub fn Feud.account(self, side: Side) -> List<Entry> {
  // The right side of this doesn't mention the tower, so both accounts list the same incidents.
  claim result.map(entry => entry.incident) == @rounds.flat_map(round => round.incidents())
  claim every entry in result { entry.points == points(@towers, side, entry.incident) }
  claim result.sum(entry => entry.points) == @owed.at(side)

  var entries = List<Entry>()
  for index, round in @rounds {
    invariant entries.sum(entry => entry.points) == total(@towers, side, @rounds[..index])

    incidents = round.incidents()
    spec carried = entries.sum(entry => entry.points)
    for at, incident in incidents {
      invariant entries.sum(entry => entry.points)
        == carried + incidents[..at].sum(earlier => points(@towers, side, earlier))

      entries.push(Entry { round: index, incident, points: points(@towers, side, incident) })
    }
  }

  entries
}
