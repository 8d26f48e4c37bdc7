// The state of play, and everything that changes it.
import ./rules/acts { Act, Concern }
import ./rules/round { Incident }
import ./rules/progress { Progress, StreetNumber, Visit, replay }
import ./rules/sides { Side }
import ./rules/streets { named_streets }
import ./rules/tower { Weight }

pub var progress = Progress {}
var picked: Act? = none

pub live number = @progress.street
pub live street = named_streets[@number - 1]
pub live visit = @progress.visit(@number)
pub live feud = replay(@street, @visit.deeds)
pub live notes = @visit.notes(@street)
pub live chosen = @feud.hand.first_where(act => act == @picked)

pub fn name(side: Side) -> Text { @street.houses.at(side).title }

fn keep(take visit: Visit) { @progress.visits[@number] = visit }

// Choosing the weight that's already there rubs it out.
pub fn pencil(side: Side, concern: Concern, weight: Weight) {
  var changed = @visit
  edit page = changed.penciled.at(side)
  page.set(concern, if page.at(concern) == weight { none } else { weight })
  keep(changed)
}

pub fn pick(act: Act) {
  @picked = if @picked == act { none } else { act }
}

pub fn spend_day(deed: Incident?) {
  if @feud.refusal(deed) is not none { return }
  keep_deeds(@visit.deeds[..@feud.days_used()] + [deed])
}

pub fn undo_day() { keep_deeds(@visit.deeds[..max(0, @feud.days_used() - 1)]) }

pub fn restart_week() { keep_deeds([]) }

fn keep_deeds(deeds: [Incident?]) {
  keep(Visit { ..@visit, deeds })
  @picked = none
}

pub fn go_to(number: StreetNumber) {
  @progress.street = number
  @picked = none
}
