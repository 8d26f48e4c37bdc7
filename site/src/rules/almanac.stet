// An avenue's weather and outings, which are known for the whole week.
import ./round { Incident }
import ./sides { Side }

pub type Weather = fair | rain | wind(from: Side)

// The tower that's `out` is away for that day's night.
pub data Day { weather: Weather = :fair, out: Side? = none }

// This runs from Monday to Sunday.
pub type Almanac = [Day; 7]

// Monday is day 0. A street has no almanac, and an avenue's says nothing outside the week.
pub fn day_in(almanac: Almanac?, day: Int) -> Day {
  claim result == if almanac is some(days) and 0 <= day < 7 { days[day] } else { Day {} }

  days = almanac else return Day {}
  days.get(day) else Day {}
}

pub fn Weather.allows(self, deed: Incident?) -> Bool {
  // It only ever stops a favor, in the rain or on its way to the tower that the wind comes from.
  claim (not result)
    == (deed is some(done)
      and done.act.kind == :favor
      and (self == :rain or self == :wind(done.loser.other())))

  sent = deed else return true
  if sent.act.kind != :favor { return true }
  match self {
    :fair => true
    :rain => false
    :wind(from) => sent.loser == from
  }
}
