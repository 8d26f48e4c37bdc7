// The state of play, and everything that changes it.
import ./rules/acts { Concern }
import ./rules/feud { Feud }
import ./rules/progress { Progress, StreetNumber, Visit }
import ./rules/sides { Side }
import ./rules/streets { named_streets }
import ./rules/tower { Weight }

pub var progress = Progress {}

pub live number = @progress.street
pub live street = named_streets[@number - 1]
pub live visit = @progress.visit(@number)
pub live feud = Feud(@street.setup)
pub live notes = @visit.notes(@street)

pub fn name(side: Side) -> Text { @street.houses.at(side).title }

fn keep(take visit: Visit) { @progress.visits[@number] = visit }

// Choosing the weight that's already there rubs it out.
pub fn pencil(side: Side, concern: Concern, weight: Weight) {
  var changed = @visit
  edit page = changed.penciled.at(side)
  page.set(concern, if page.at(concern) == weight { none } else { weight })
  keep(changed)
}

pub fn go_to(number: StreetNumber) { @progress.street = number }
