// Anywhere that the caretaker can work.
import ./avenues { Avenue }
import ./city { StreetNumber, fewest_days_on, last_street, street_at, street_name }
import ./feud { week }
import ./streets { Street }

pub type Place = street(StreetNumber) | avenue(Avenue)

pub fn all_streets() -> List<Place> { List.filled_by(last_street, i => Place.street(i + 1)) }

pub fn Place.puzzle(self) -> Street {
  match self {
    :street(number) => street_at(number)
    :avenue(avenue) => avenue.street()
  }
}

pub fn Place.title(self) -> Text {
  match self {
    :street(number) => street_name(number)
    :avenue(avenue) => avenue.title
  }
}

pub fn Place.fewest_days(self) -> Int {
  match self {
    :street(number) => fewest_days_on(number)
    :avenue(avenue) => avenue.fewest_days
  }
}

pub fn Place.allows_record(self, days: Int) -> Bool { @fewest_days() <= days <= week }
