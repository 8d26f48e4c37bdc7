// What the player has done. Everything else is worked out from this.
import json { Json }
import ./city { StreetNumber }
import ./notes { Notes }
import ./sides { Both, Side }
import ./streets { Street }
import ./round { Incident }
import ./feud { Feud }

// The player's work on one street.
pub data Visit {
  deeds: List<Incident?> = [],
  penciled: Both<Notes> = Both { west: Notes {}, east: Notes {} },
  // The fewest days in which the player has made peace here.
  best: Int? = none,
}

pub Visit is Json

// A saved game may have been edited, so this stops at the first deed that the rules refuse.
pub fn replay(street: Street, deeds: [Incident?]) -> Feud {
  var feud = Feud(street.setup)
  for deed in deeds {
    feud.play(deed) catch _ { break }
  }

  feud
}

pub fn Visit.with_deeds(self, street: Street, deeds: [Incident?]) -> Visit {
  // Undoing, starting over or doing worse never costs the player a record or a note.
  claim if @best is some(record) { result.best is some(kept) and kept <= record }
  claim result.penciled == @penciled

  feud = replay(street, deeds)
  days = feud.days_used()
  best = if feud.is_at_peace() { some(min(days, @best else days)) } else { @best }
  Visit { deeds, penciled: @penciled, best }
}

// The player's notes, with the last caretaker's ink on top.
pub fn Visit.notes(self, street: Street) -> Both<Notes> {
  var notes = @penciled
  for side in Side.all {
    standards = street.setup.towers.at(side).standards
    for concern in street.known { notes.at(side).set(concern, standards.weight(concern)) }
  }

  notes
}

pub data Progress { street: StreetNumber = 1, visits: Map<Int, Visit> = Map() }
pub Progress is Json

pub fn Progress.visit(self, street: StreetNumber) -> Visit { @visits.get(street) else Visit {} }
