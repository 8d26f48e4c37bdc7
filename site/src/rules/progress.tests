import ./avenues { Avenue }
import ./beats { Beat, account_at }
import ./city { StreetNumber }
import ./notes { forecast }
import ./salvage { read_sound, salvage }

// This is in the form that the page saves, and has every part of it that a street uses.
const sample: Str = `{"street":2,"visits":[[1,{"deeds":[{"act":"rosette","loser":"east"},{"act":"quilt","loser":"west"}],"penciled":{"west":{},"east":{}},"best":2}],[2,{"deeds":[{"act":"sign","loser":"east"},null],"penciled":{"west":{"food":1,"laundry":4},"east":{"food":3,"laundry":3}}}]]}`

test "a save from before the avenues is read, and written back with only an empty list added" {
  progress = read_sound(sample) else panic("an earlier version wrote it")
  expect progress.place() == :street(2) and progress.visit(:street(1)).best == some(2)
  expect progress.visit(:street(2)).deeds == [some(Incident { act: :sign, loser: :east }), none]
  expect progress.visit(:street(2)).penciled.west == Notes { food: 1, laundry: 4 }
  expect json.encode(progress) == sample[..sample.size - 1] + `,"avenue_visits":[]}`
}

test "an avenue is saved by its name, beside the streets" {
  save = sample[..sample.size - 1]
    + `,"avenue":"kite","avenue_visits":[["kite",{"deeds":[null],"penciled":{"west":{},"east":{}},"best":6}]]}`
  progress = json.decode<Progress>(save)
  expect progress.place() == :avenue(:kite) and progress.visit(:avenue(:kite)).best == some(6)
  expect progress.visit(:street(8)) == Visit {} and json.encode(progress) == save
}

test "a save with any one digit changed can be played on, whole or salvaged" {
  for at in 0..sample.size {
    if not sample[at].is_digit() { continue }
    for digit in 0..=9 {
      save = "{sample[..at]}{digit}{sample[at + 1..]}"
      progress = json.try_decode<Progress>(save) else salvage(save) else panic("the rest is sound")
      expect_playable(progress.place(), progress.visit(progress.place()))
    }
  }
}

test "whatever a save holds for a street can be played on" (number: StreetNumber, visit: Visit) {
  set_time_limit(120s)
  expect_playable(:street(number), visit)
}

test "whatever a save holds for an avenue can be played on" (avenue: Avenue, visit: Visit) {
  expect_playable(:avenue(avenue), visit)
}

fn expect_playable(place: Place, visit: Visit) {
  puzzle = place.puzzle()
  feud = replay(puzzle, visit.deeds)
  if forecast(feud, visit.notes(puzzle), none) is some(round) { expect round.morning == feud.owed }
  for beat in Beat.all { expect account_at(feud, :west, beat).size > 0 }
  if feud.is_over() { return }

  deeds = visit.deeds[..feud.days_used()] + [none]
  next = Visit { ..visit, deeds }.with_peace_counted(puzzle)
  expect replay(puzzle, next.deeds).days_used() == feud.days_used() + 1
}
