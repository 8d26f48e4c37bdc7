// What the player has done. Everything else is worked out from this.
import json { Json }
import ./acts { Act, Concern }
import ./city { StreetNumber, is_possible_record }
import ./notes { Notes }
import ./sides { Both, Side }
import ./streets { Street }
import ./round { Incident }
import ./feud { Feud, past_rounds }
import ./tower { Standards, Weight }

// The player's work on one street.
pub data Visit {
  deeds: List<Incident?> = [],
  penciled: Both<Notes> = Both { west: Notes {}, east: Notes {} },
  // The fewest days in which the player has made peace here.
  best: Int? = none,
}

pub Visit is Json

// A saved game may have been edited, so this stops at the first deed that the rules refuse.
pub fn replay(street: Street, deeds: [Incident?]) -> Feud {
  claim result.towers == street.setup.towers and result.almanac == street.setup.almanac
  claim 0 <= result.days_used() <= deeds.size
  claim every day in 0..result.days_used() { result.rounds[past_rounds + day].deed == deeds[day] }
  claim if deeds.get(result.days_used()) is some(next) { result.refusal(next) is not none }

  // It's this street's own history, and its own cards, less those that were played.
  claim every i in 0..past_rounds {
    result.rounds[i].deed == if i == 0 { some(street.setup.accident) } else { none }
  }

  claim every act: Act {
    result.hand.has(act)
      == (street.setup.hand.has(act) and not plays(deeds[..result.days_used()], act))
  }

  var feud = Feud(street.setup)
  for today, deed in deeds {
    invariant feud.rounds.size == past_rounds + today

    feud.play(deed) catch _ { break }
    prove feud.rounds[past_rounds + today].deed == deed
  }

  feud
}

spec fn plays(deeds: [Incident?], act: Act) -> Bool { deeds.any(deed => deed?.act == some(act)) }

fn Visit.with_deeds(self, street: Street, deeds: [Incident?]) -> Visit {
  // Undoing, starting over or doing worse never costs the player a record or a note.
  claim if @best is some(record) { result.best is some(kept) and kept <= record }
  claim result.penciled == @penciled and result.deeds == deeds

  // Only a peace changes the record, and then it's the quicker of the two.
  spec week = replay(street, deeds)
  claim if not week.is_at_peace() { result.best == @best }
  claim if week.is_at_peace() {
    is_beaten = not (@best is some(record) and record <= week.days_used())
    result.best == if is_beaten { some(week.days_used()) } else { @best }
  }

  feud = replay(street, deeds)
  days = feud.days_used()
  best = if feud.is_at_peace() { some(min(days, @best else days)) } else { @best }
  Visit { deeds, penciled: @penciled, best }
}

// The player's notes, with the last caretaker's ink on top.
pub fn Visit.notes(self, street: Street) -> Both<Notes> {
  // The notes give away no standard but those that the street says are known.
  claim every side: Side {
    every concern: Concern {
      result.at(side).at(concern)
        == if street.known.has(concern) {
          some(street.setup.towers.at(side).standards.weight(concern))
        } else {
          @penciled.at(side).at(concern)
        }
    }
  }

  towers = street.setup.towers
  Both {
    west: inked(@penciled.west, towers.west.standards, street.known),
    east: inked(@penciled.east, towers.east.standards, street.known),
  }
}

fn inked(take notes: Notes, standards: Standards, known: [Concern]) -> Notes {
  for concern in Concern.all {
    if known.has(concern) { notes.set(concern, standards.weight(concern)) }
  }

  notes
}

pub type Progress { pub readonly street: StreetNumber = 1, visits: Map<Int, Visit> = Map() }
  // A save is checked for this as it's read.
  claim every number, visit in @visits { is_sound(number, visit) }
  // Other files can't write these fields, so nothing that the player does costs them a record.
  claim every method { keeps_records(old self, self) }
  // The player's work never goes to a street that they aren't shown.
  claim every method { works_only_on(@street, old self, self) }

pub Progress is Json

// The street is a real one, and allows the record.
fn is_sound(number: Int, visit: Visit) -> Bool {
  street = StreetNumber.of(number) else return false
  is_possible_record(street, visit.best else return true)
}

spec fn keeps_records(earlier: Progress, later: Progress) -> Bool {
  every number: StreetNumber {
    if earlier.visit(number).best is some(record) {
      later.visit(number).best is some(kept) and kept <= record
    }
  }
}

// The player ends up on this street, wherever another tab had gone, and no other street changes.
spec fn works_only_on(number: StreetNumber, earlier: Progress, later: Progress) -> Bool {
  later.street == number and every other: StreetNumber {
    other == number or later.visit(other) == earlier.visit(other)
  }
}

pub fn Progress.new() -> Progress { Progress {} }

pub fn Progress.restore(street: StreetNumber, take visits: Map<Int, Visit>) -> Progress {
  proved require every number, visit in visits { is_sound(number, visit) }

  Progress { street, visits }
}

pub fn Progress.visit(self, street: StreetNumber) -> Visit { @visits.get(street) else Visit {} }

pub fn Progress.go_to(edit self, number: StreetNumber) {
  claim @street == number and identical(@visits, old @visits)

  @street = number
}

// Replaces the week that the player has `seen`. Returns false if another tab has changed it since.
pub fn Progress.set_deeds(
  edit self,
  number: StreetNumber,
  street: Street,
  seen: [Incident?],
  deeds: [Incident?],
) -> Bool {
  spec was = old @visit(number)
  claim result == (was.deeds == seen)
  claim @visit(number) == if result { was.with_deeds(street, deeds) } else { was }
  claim works_only_on(number, old self, self)

  // Nobody loses a day that they haven't seen.
  claim every day, deed in was.deeds {
    @visit(number).deeds.get(day) == some(deed) or seen.get(day) == some(deed)
  }

  @street = number
  if @visit(number).deeds != seen { return false }
  visit = @visit(number).with_deeds(street, deeds)
  if not is_sound(number, visit) { panic("no street can be settled sooner than it says") }
  @visits[number] = visit
  true
}

pub fn Progress.pencil(
  edit self,
  number: StreetNumber,
  side: Side,
  concern: Concern,
  weight: Weight?,
) {
  spec was = old @visit(number)
  claim @visit(number).deeds == was.deeds and @visit(number).best == was.best
  claim every tower: Side {
    every note: Concern {
      @visit(number).penciled.at(tower).at(note)
        == if tower == side and note == concern { weight } else { was.penciled.at(tower).at(note) }
    }
  }

  claim works_only_on(number, old self, self)

  @street = number
  @visits.get_or_insert(number, Visit {}).penciled.at(side).set(concern, weight)
}
