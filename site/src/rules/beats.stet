// A round is settled at once, and then shown a beat at a time.
import ./feud { Entry, Feud, is_spent_before }
import ./round { Incident, Owed, Round, Spent, listed, points }
import ./sides { Both, Side }
import ./tower { Tower }

pub table Beat | is_night: Bool {
  doing        | false
  done         | false
  striking     | true
  struck       | true
  still        | false
}

// The incidents that the picture has shown. The last round's deed and revenges count once they
// land.
spec fn shown(feud: Feud, beat: Beat) -> [Incident] {
  last = feud.rounds.last() else return []
  earlier = feud.rounds[..feud.rounds.size - 1].flat_map(round => round.incidents())
  match beat {
    :doing => earlier
    :done | :striking => earlier + listed(last.deed)
    :struck | :still => earlier + last.incidents()
  }
}

pub fn owed_at(feud: Feud, beat: Beat) -> Owed {
  claim every side: Side {
    result.at(side) == shown(feud, beat).sum(incident => points(feud.towers, side, incident))
  }

  claim if beat == :still { result == feud.owed }

  round = feud.rounds.last() else return feud.owed
  proof morning_adds_up(feud, :west)
  proof morning_adds_up(feud, :east)
  match beat {
    :doing => round.morning
    :done | :striking => round.dusk
    :struck | :still => round.dawn
  }
}

// An account, without the entries of the last round that haven't been shown yet.
pub fn account_at(feud: Feud, side: Side, beat: Beat) -> List<Entry> {
  // The right side of this doesn't mention the tower, so the two chronicles keep in step.
  claim result.map(entry => entry.incident) == shown(feud, beat)
  claim every entry in result { entry.points == points(feud.towers, side, entry.incident) }

  // A player who adds up a chronicle gets the figure on its bedsheet.
  claim result.sum(entry => entry.points) == owed_at(feud, beat).at(side)

  var entries = feud.account(side)
  if feud.rounds.last() is some(round) { entries.truncate(entries.size - yet_to_land(round, beat)) }
  entries
}

// A revenge is shown as spent once it has landed.
pub fn spent_at(feud: Feud, beat: Beat) -> Spent {
  spec nights_shown = feud.rounds.size - if beat is :struck | :still { 0 } else { 1 }
  claim is_spent_before(result, feud.almanac, feud.rounds, nights_shown)

  round = feud.rounds.last() else return feud.spent
  match beat {
    :doing | :done | :striking => round.conditions.spent
    :struck | :still => feud.spent
  }
}

fn yet_to_land(round: Round, beat: Beat) -> Int {
  match beat {
    :doing => round.incidents().size
    :done | :striking => round.incidents().size - if round.deed is none { 0 } else { 1 }
    :struck | :still => 0
  }
}

// The last round began with each tower owed the sum of all that had gone before.
proof fn morning_adds_up(feud: Feud, side: Side) {
  require feud.rounds.size > 0
  claim feud.rounds[feud.rounds.size - 1].morning.at(side)
    == shown(feud, :doing).sum(incident => points(feud.towers, side, incident))

  adds_up_by_rounds(feud.towers, side, feud.rounds[..feud.rounds.size - 1])
}

proof fn adds_up_by_rounds(towers: Both<Tower>, side: Side, rounds: [Round]) {
  claim rounds.flat_map(round => round.incidents()).sum(incident => points(towers, side, incident))
    == rounds.sum(round => round.incidents().sum(incident => points(towers, side, incident)))

  if rounds.size > 0 { adds_up_by_rounds(towers, side, rounds[..rounds.size - 1]) }
}
