// What the player has to show for each street.
import ./city { StreetNumber, fewest_days_on, last_street }
import ./progress { Progress }

pub type Record = feuding | settled(days: Int) | starred(days: Int)

pub fn record_on(progress: Progress, number: StreetNumber) -> Record {
  // It's the street's own record, the street allows it, and just the fewest days have a star.
  spec best = progress.visit(number).best
  claim match result {
    :feuding => best is none
    :settled(days) => best == some(days) and fewest_days_on(number) < days <= 7
    :starred(days) => best == some(days) and days == fewest_days_on(number)
  }

  days = progress.visit(number).best else return :feuding
  if days == fewest_days_on(number) { :starred(days) } else { :settled(days) }
}

// A starred street is at peace too.
pub data Tally { at_peace: Int, starred: Int }

pub fn tally(progress: Progress) -> Tally {
  records = List.filled_by(last_street, i => record_on(progress, i + 1))
  Tally {
    at_peace: records.count(record => record != :feuding),
    starred: records.count(record => record is :starred(_)),
  }
}
