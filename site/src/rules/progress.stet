// What the player has done. Everything else is worked out from this.
import json { Json }
import ./acts { Act, Concern }
import ./avenues { Avenue }
import ./city { StreetNumber }
import ./notes { Notes }
import ./places { Place }
import ./sides { Both, Side }
import ./puzzle { Puzzle }
import ./round { Incident }
import ./feud { Feud, past_rounds }
import ./tower { Standards, Weight }

// The player's work on one street or avenue.
pub data Visit {
  deeds: List<Incident?> = [],
  penciled: Both<Notes> = Both { west: Notes {}, east: Notes {} },
  // The fewest days in which the player has made peace here.
  best: Int? = none,
}

pub Visit is Json

// A saved game may have been edited, so this stops at the first deed that the rules refuse.
pub fn replay(puzzle: Puzzle, deeds: [Incident?]) -> Feud {
  claim result.towers == puzzle.setup.towers and result.almanac == puzzle.setup.almanac
  claim 0 <= result.days_used() <= deeds.size
  claim every day in 0..result.days_used() { result.rounds[past_rounds + day].deed == deeds[day] }
  claim if deeds.get(result.days_used()) is some(next) { result.refusal(next) is not none }

  // It's this puzzle's own history, and its own cards, less those that were played.
  claim every i in 0..past_rounds {
    result.rounds[i].deed == if i == 0 { some(puzzle.setup.accident) } else { none }
  }

  claim every act: Act {
    result.hand.has(act)
      == (puzzle.setup.hand.has(act) and not plays(deeds[..result.days_used()], act))
  }

  var feud = Feud(puzzle.setup)
  for today, deed in deeds {
    invariant feud.rounds.size == past_rounds + today

    feud.play(deed) catch _ { break }
    prove feud.rounds[past_rounds + today].deed == deed
  }

  feud
}

spec fn plays(deeds: [Incident?], act: Act) -> Bool { deeds.any(deed => deed?.act == some(act)) }

// This is the only way that a week becomes a record.
fn Visit.with_peace_counted(self, puzzle: Puzzle) -> Visit {
  // Undoing, starting over or doing worse never costs the player a record or a note.
  claim if @best is some(record) { result.best is some(kept) and kept <= record }
  claim result.penciled == @penciled and result.deeds == @deeds

  // Only a peace changes the record, and then it's the quicker of the two.
  spec week = replay(puzzle, @deeds)
  claim if not week.is_at_peace() { result.best == @best }
  claim if week.is_at_peace() {
    is_beaten = not (@best is some(record) and record <= week.days_used())
    result.best == if is_beaten { some(week.days_used()) } else { @best }
  }

  feud = replay(puzzle, @deeds)
  days = feud.days_used()
  best = if feud.is_at_peace() { some(min(days, @best else days)) } else { @best }
  Visit { ..self, best }
}

// The player's notes, with the last caretaker's ink on top.
pub fn Visit.notes(self, puzzle: Puzzle) -> Both<Notes> {
  // The notes give away no standard but those that the puzzle says are known.
  claim every side: Side {
    every concern: Concern {
      result.at(side).at(concern)
        == if puzzle.known.has(concern) {
          some(puzzle.setup.towers.at(side).standards.weight(concern))
        } else {
          @penciled.at(side).at(concern)
        }
    }
  }

  towers = puzzle.setup.towers
  Both {
    west: inked(@penciled.west, towers.west.standards, puzzle.known),
    east: inked(@penciled.east, towers.east.standards, puzzle.known),
  }
}

fn inked(take notes: Notes, standards: Standards, known: [Concern]) -> Notes {
  for concern in Concern.all {
    if known.has(concern) { notes.set(concern, standards.weight(concern)) }
  }

  notes
}

pub type Progress {
  street: StreetNumber = 1,
  visits: Map<Int, Visit> = Map(),
  // While there's one of these, the player is there and not on `street`.
  avenue: Avenue? = none,
  avenue_visits: Map<Avenue, Visit> = Map(),
}
  // A save is checked for these as it's read.
  claim every number, visit in @visits { is_sound(number, visit) }
  claim every avenue, visit in @avenue_visits { is_believable(:avenue(avenue), visit) }
  // Other files can't write these fields, so nothing that the player does costs them a record.
  claim every method { keeps_records(old self, self) }
  // The player's work never goes to a place that they aren't shown.
  claim every method { works_only_on(@place(), old self, self) }

pub Progress is Json

// The street is a real one, and allows the record.
fn is_sound(number: Int, visit: Visit) -> Bool {
  street = StreetNumber.of(number) else return false
  is_believable(:street(street), visit)
}

pub fn is_believable(place: Place, visit: Visit) -> Bool {
  place.allows_record(visit.best else return true)
}

spec fn keeps_records(earlier: Progress, later: Progress) -> Bool {
  every place: Place {
    if earlier.visit(place).best is some(record) {
      later.visit(place).best is some(kept) and kept <= record
    }
  }
}

// If this week has ended in peace, there's a record that's at least as quick.
pub spec fn is_on_record(week: Feud, best: Int?) -> Bool {
  if week.is_at_peace() { best is some(record) and record <= week.days_used() }
}

// The player ends up at this place, wherever another tab had gone, and no other place changes.
spec fn works_only_on(place: Place, earlier: Progress, later: Progress) -> Bool {
  later.place() == place
    and every other: Place { other == place or later.visit(other) == earlier.visit(other) }
}

pub fn Progress.new() -> Progress { Progress {} }

pub fn Progress.restore(current: Place, visits: Map<Place, Visit>) -> Progress {
  proved require every place, visit in visits { is_believable(place, visit) }

  var streets = Map<Int, Visit>(), avenues = Map<Avenue, Visit>()
  for place, visit in visits {
    match place {
      :street(number) => streets[number] = visit
      :avenue(avenue) => avenues[avenue] = visit
    }
  }

  var progress = Progress { visits: streets, avenue_visits: avenues }
  progress.go_to(current)
  progress
}

pub fn Progress.place(self) -> Place {
  if @avenue is some(avenue) { :avenue(avenue) } else { :street(@street) }
}

pub fn Progress.visit(self, place: Place) -> Visit {
  match place {
    :street(number) => @visits.get(number) else Visit {}
    :avenue(avenue) => @avenue_visits.get(avenue) else Visit {}
  }
}

pub fn Progress.go_to(edit self, place: Place) {
  claim @place() == place
  claim identical(@visits, old @visits) and identical(@avenue_visits, old @avenue_visits)

  // A save whose avenue is damaged then opens on the first street, as one whose street is does.
  (@street, @avenue) = match place {
    :street(number) => (number, none)
    :avenue(avenue) => (1, some(avenue))
  }
}

// A save may have a week that ends in peace, beside a record that's missing or slower. This puts
// that right where the player is.
pub fn Progress.count_peace(edit self, puzzle: Puzzle) {
  proved require puzzle.place == @place()

  spec was = old @visit(puzzle.place)
  claim @visit(puzzle.place) == was.with_peace_counted(puzzle)
  claim is_on_record(replay(puzzle, was.deeds), @visit(puzzle.place).best)
  claim works_only_on(puzzle.place, old self, self)

  visit = @visit(puzzle.place)
  counted = visit.with_peace_counted(puzzle)
  if counted.best != visit.best { @put(puzzle.place, counted) }
}

// Replaces the week that the player has `seen`. Returns false if another tab has changed it since.
pub fn Progress.set_deeds(
  edit self,
  puzzle: Puzzle,
  seen: [Incident?],
  deeds: [Incident?],
) -> Bool {
  // Every change begins by counting the peace where the save has the player.
  proved require if @place() == puzzle.place {
    is_on_record(replay(puzzle, @visit(puzzle.place).deeds), @visit(puzzle.place).best)
  }

  spec place = puzzle.place
  spec was = old @visit(place)
  claim result == (was.deeds == seen)
  spec counted = was.with_peace_counted(puzzle)
  claim @visit(place)
    == if result { Visit { ..counted, deeds }.with_peace_counted(puzzle) } else { counted }
  claim works_only_on(place, old self, self)

  // Nobody loses a day that they haven't seen.
  claim every day, deed in was.deeds {
    @visit(place).deeds.get(day) == some(deed) or seen.get(day) == some(deed)
  }

  // Nobody loses a peace, whatever record was saved beside it.
  claim is_on_record(replay(puzzle, was.deeds), @visit(place).best)

  // If another tab has gone elsewhere, it's the peace there that was counted.
  if @place() != puzzle.place {
    @go_to(puzzle.place)
    @count_peace(puzzle)
  }

  visit = @visit(puzzle.place)
  if visit.deeds != seen { return false }
  @put(puzzle.place, Visit { ..visit, deeds }.with_peace_counted(puzzle))
  true
}

pub fn Progress.pencil(edit self, place: Place, side: Side, concern: Concern, weight: Weight?) {
  spec was = old @visit(place)
  claim @visit(place).deeds == was.deeds and @visit(place).best == was.best
  claim every tower: Side {
    every note: Concern {
      @visit(place).penciled.at(tower).at(note)
        == if tower == side and note == concern { weight } else { was.penciled.at(tower).at(note) }
    }
  }

  claim works_only_on(place, old self, self)

  @go_to(place)
  var visit = @visit(place)
  visit.penciled.at(side).set(concern, weight)
  @put(place, visit)
}

fn Progress.put(edit self, place: Place, visit: Visit) {
  proved require place == @place()
  proved require if @visit(place).best is some(record) {
    visit.best is some(kept) and kept <= record
  }

  if not is_believable(place, visit) { panic("no puzzle can be settled sooner than it says") }
  match place {
    :street(number) => @visits[number] = visit
    :avenue(avenue) => @avenue_visits[avenue] = visit
  }
}
