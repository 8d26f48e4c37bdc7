// The state of play, and everything that changes it.
import ./rules/acts { Act, Concern }
import ./rules/almanac { Day }
import ./rules/beats { Beat, account_at, owed_at, spent_at }
import ./rules/feud { Entry }
import ./rules/round { Incident, Round }
import ./rules/progress { replay }
import ./rules/sides { Side }
import ./rules/places { Place }
import ./rules/tower { Weight }
import ./saving { saved_game }

var picked: Act? = none
pub var beat = Beat.still

live saved = saved_game(on.outside_change: skip_ahead())
pub live save_condition = @saved.condition
pub live progress = @saved.progress
pub live place = @saved.place
pub live puzzle = @saved.puzzle

pub live houses = @puzzle.houses
pub live is_avenue = @place is :avenue(_)
pub live visit = @progress.visit(@place)
pub live feud = replay(@puzzle, @visit.deeds)
pub live last_round = @feud.rounds.last() else panic("every feud has a history")
pub live notes = @visit.notes(@puzzle)
pub live chosen = @feud.hand.first_where(act => act == @picked)

// These follow the beat, so that the page doesn't give away what the picture has yet to show.
pub live owed = owed_at(@feud, @beat)
pub live spent = spent_at(@feud, @beat)
pub live has_ended = @beat == :still and @feud.is_over()
pub live is_celebrating = @has_ended and @feud.is_at_peace()

// The almanac's entry for the day in the picture.
pub live day = if @beat != :still {
  @last_round.conditions.day
} else if @has_ended {
  Day {}
} else {
  @feud.today().day
}

pub fn account(side: Side) -> List<Entry> { account_at(@feud, side, @beat) }

pub fn name(side: Side) -> Text { @houses.at(side).title }

// Choosing the weight that's already there rubs it out.
pub fn pencil(side: Side, concern: Concern, weight: Weight) {
  guess = if @visit.penciled.at(side).at(concern) == weight { none } else { some(weight) }
  @saved.change((it, here) => it.pencil(here.place, side, concern, guess))
}

pub fn pick(act: Act) {
  skip_ahead()
  @picked = if @picked == act { none } else { act }
  Window.scroll_into_view("desk")
}

// A card is picked for one morning in one place, and it may be another tab that leaves those.
task put_card_back {
  restart on @place, @visit.deeds

  @picked = none
}

pub fn spend_day(deed: Incident?) {
  if @feud.refusal(deed) is not none { return }
  if keep_deeds(@visit.deeds[..@feud.days_used()] + [deed]) { show(@last_round) }
}

action show(round: Round) {
  restart if running

  Window.scroll_into_view("scene")
  if round.deed is not none {
    await hold(:doing, 1200ms)
    await hold(:done, 1100ms)
  }

  if Side.all.any(side => round.revenge_by(side) is not none) {
    await hold(:striking, 1400ms)
    await hold(:struck, 1500ms)
  }

  @beat = :still
}

fn hold(next: Beat, time: Duration) {
  @beat = next
  await sleep(time)
}

pub fn skip_ahead() {
  show.stop()
  @beat = :still
}

pub fn undo_day() {
  _ = keep_deeds(@visit.deeds[..max(0, @feud.days_used() - 1)])
}

pub fn restart_week() { _ = keep_deeds([]) }

// Returns false if this tab was behind, in which case it now shows the newer week.
fn keep_deeds(deeds: [Incident?]) -> Bool {
  skip_ahead()

  // The change is made to the newest save, which may have another tab's notes and record in it.
  seen = @visit.deeds
  @saved.change((it, here) => it.set_deeds(here, seen, deeds))
}

pub fn go_to(next: Place) {
  skip_ahead()
  @saved.change((it, _) => it.go_to(next))
}
