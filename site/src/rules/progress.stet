// What the player has done. Everything else is worked out from this.
import ./notes { Notes }
import ./sides { Both, Side }
import ./streets { Street }

// The player's work on one street.
pub data Visit { penciled: Both<Notes> = Both { west: Notes {}, east: Notes {} } }

// The player's notes, with the last caretaker's ink on top.
pub fn Visit.notes(self, street: Street) -> Both<Notes> {
  var notes = @penciled
  for side in Side.all {
    standards = street.setup.towers.at(side).standards
    for concern in street.known { notes.at(side).set(concern, standards.weight(concern)) }
  }

  notes
}

pub const last_street = 6
pub type StreetNumber = Int where 1 <= it <= last_street

pub data Progress { street: StreetNumber = 1, visits: Map<Int, Visit> = Map() }

pub fn Progress.visit(self, street: StreetNumber) -> Visit { @visits.get(street) else Visit {} }
