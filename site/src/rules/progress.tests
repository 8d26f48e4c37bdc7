import ./beats { Beat, account_at }
import ./city { street_at }
import ./notes { forecast }
import ./salvage { salvage }

// This is in the form that the page saves, and has every part of it.
const sample: Str = `{"street":2,"visits":[[1,{"deeds":[{"act":"rosette","loser":"east"},{"act":"quilt","loser":"west"}],"penciled":{"west":{},"east":{}},"best":2}],[2,{"deeds":[{"act":"sign","loser":"east"},null],"penciled":{"west":{"food":1,"laundry":4},"east":{"food":3,"laundry":3}}}]]}`

test "a save is read, and written back as it was" {
  progress = json.decode<Progress>(sample)
  expect progress.street == 2 and progress.visit(1).best == some(2)
  expect progress.visit(2).deeds == [some(Incident { act: :sign, loser: :east }), none]
  expect progress.visit(2).penciled.west == Notes { food: 1, laundry: 4 }
  expect json.encode(progress) == sample
}

test "a save with any one digit changed can be played on, whole or salvaged" {
  for at in 0..sample.size {
    if not sample[at].is_digit() { continue }
    for digit in 0..=9 {
      save = "{sample[..at]}{digit}{sample[at + 1..]}"
      progress = json.try_decode<Progress>(save) else salvage(save) else panic("the rest is sound")
      expect_playable(progress.street, progress.visit(progress.street))
    }
  }
}

test "whatever a save holds for a street can be played on" (number: StreetNumber, visit: Visit) {
  set_time_limit(120s)
  expect_playable(number, visit)
}

fn expect_playable(number: StreetNumber, visit: Visit) {
  street = street_at(number)
  feud = replay(street, visit.deeds)
  if forecast(feud, visit.notes(street), none) is some(round) { expect round.morning == feud.owed }
  for beat in Beat.all { expect account_at(feud, :west, beat).size > 0 }
  if feud.is_over() { return }

  next = visit.with_deeds(street, visit.deeds[..feud.days_used()] + [none])
  expect replay(street, next.deeds).days_used() == feud.days_used() + 1
}
