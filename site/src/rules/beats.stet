// A round is settled at once, and then shown a beat at a time.
import ./feud { Entry, Feud }
import ./round { Owed }
import ./sides { Side }

pub table Beat | is_night: Bool {
  doing        | false
  done         | false
  striking     | true
  struck       | true
  still        | false
}

pub fn owed_at(feud: Feud, beat: Beat) -> Owed {
  round = feud.rounds.last() else return feud.owed
  match beat {
    :doing => round.morning
    :done | :striking => round.dusk
    :struck | :still => round.dawn
  }
}

// An account, without the entries of the last round that haven't been shown yet.
pub fn account_at(feud: Feud, side: Side, beat: Beat) -> List<Entry> {
  feud.account(side).filter(entry => entry.round < feud.rounds.size - 1 or is_shown(entry, beat))
}

fn is_shown(entry: Entry, beat: Beat) -> Bool {
  match beat {
    :doing => false
    :done | :striking => entry.incident.act.kind != :revenge
    :struck | :still => true
  }
}
