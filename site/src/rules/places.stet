// Anywhere that the caretaker can work. A street is one of the 100 that have a number, and never an
// avenue.
import ./avenues { Avenue }
import ./city { StreetNumber, fewest_days_on, last_street, street_at, street_name }
import ./feud { week }
import ./puzzle { Puzzle }
import ./streets { named_streets }

pub type Place = street(StreetNumber) | avenue(Avenue)

pub fn all_streets() -> List<Place> { List.filled_by(last_street, i => Place.street(i + 1)) }

pub fn all_avenues() -> List<Place> { Avenue.all.map(avenue => Place.avenue(avenue)) }

pub fn Place.puzzle(self) -> Puzzle {
  claim result.place == self

  match self {
    :street(number) => street_at(number)
    :avenue(avenue) => avenue.puzzle()
  }
}

pub fn Place.title(self) -> Text {
  match self {
    :street(number) => street_name(number)
    :avenue(avenue) => avenue.title
  }
}

pub fn Place.fewest_days(self) -> Int {
  match self {
    :street(number) => fewest_days_on(number)
    :avenue(avenue) => avenue.fewest_days
  }
}

pub fn Place.allows_record(self, days: Int) -> Bool { @fewest_days() <= days <= week }

// Where a peace here leads. The last named street and the last of all lead to the first avenue.
pub fn Place.onward(self) -> List<Place> {
  var places = List<Place>()
  match self {
    :street(number) => {
      if StreetNumber.of(number + 1) is some(next) { places.push(:street(next)) }
      if number == named_streets.size or number == last_street {
        places.push(:avenue(Avenue.all[0]))
      }
    }
    :avenue(avenue) => if Avenue.all.get(Int(avenue) + 1) is some(next) {
      places.push(:avenue(next))
    }
  }

  places
}
