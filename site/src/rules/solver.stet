// Finds the quickest way to peace, for hints, for each street's target and for making new streets.
import ./acts { Act }
import ./feud { Feud, is_willing, week }
import ./round { Incident, Owed, is_peace, play_round }
import ./sides { Both, Side }
import ./tower { Tower }

// A deed for each day, or none for a day on which the caretaker does nothing.
pub type Plan = List<Incident?>

data Position { owed: Owed, hand: List<Act> }

pub fn quickest_peace(feud: Feud, most_days: Int = week) -> Plan? {
  if feud.is_at_peace() { return List<Incident?>() }

  var reached = Map<Position, Plan>()
  reached[Position { owed: feud.owed, hand: feud.hand }] = []
  for days_left in reverse 0..min(most_days, week - feud.days_used()) {
    var tomorrow = Map<Position, Plan>()
    for position, plan in reached {
      for deed in position.choices() {
        next = position.after(feud.towers, deed)
        if is_peace(next.owed) { return plan + [deed] }
        if next.has_hope(feud.towers, days_left) and not tomorrow.has(next) {
          tomorrow[next] = plan + [deed]
        }
      }
    }

    reached = tomorrow
  }

  none
}

fn Position.choices(self) -> List<Incident?> {
  var choices = List<Incident?>()
  for act in @hand {
    for loser in Side.all {
      deed = Incident { act, loser }
      if is_willing(@owed, deed) { choices.push(deed) }
    }
  }

  choices.push(none)
  choices
}

fn Position.after(self, towers: Both<Tower>, deed: Incident?) -> Position {
  Position {
    owed: play_round(towers, @owed, deed).dawn,
    hand: @hand.filter(act => deed?.act != some(act)),
  }
}

// At peace the two claims add up to nothing or less, and a deed lowers their sum by at most the
// towers' disagreement over it. This relies on every revenge being an outrage, which raises the
// sum.
fn Position.has_hope(self, towers: Both<Tower>, days_left: Int) -> Bool {
  bargains = @hand.map(act => (towers.west.worth(act) - towers.east.worth(act)).abs()).sorted()
  @owed.west + @owed.east <= bargains[max(0, bargains.size - days_left)..].sum()
}
