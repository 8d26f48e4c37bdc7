// What the player has to show for each street and avenue.
import ./places { Place }
import ./progress { Progress }

pub type Record = feuding | settled(days: Int) | starred(days: Int)

pub fn record_on(progress: Progress, place: Place) -> Record {
  // It's the place's own record, the place allows it, and just the fewest days have a star. This
  // says 7 and not `week`, to stay independent of the code.
  spec best = progress.visit(place).best
  claim match result {
    :feuding => best is none
    :settled(days) => best == some(days) and place.fewest_days() < days <= 7
    :starred(days) => best == some(days) and days == place.fewest_days()
  }

  days = progress.visit(place).best else return :feuding
  if days == place.fewest_days() { :starred(days) } else { :settled(days) }
}

// A starred place is at peace too.
pub data Tally { at_peace: Int, starred: Int }

pub fn tally(progress: Progress, places: [Place]) -> Tally {
  records = places.map(place => record_on(progress, place))
  Tally {
    at_peace: records.count(record => record != :feuding),
    starred: records.count(record => record is :starred(_)),
  }
}
