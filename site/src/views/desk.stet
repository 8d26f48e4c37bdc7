// The panel under the picture, which says what has happened and what can be done next.
import ./choice { Choice }
import ./outcome { Outcome }
import ../game
import ../rules/notes { forecast }
import ../rules/places { Place }
import ../rules/round { Incident }
import ../rules/sides { Side }
import ../stories { date_of, story }

pub view Desk() {
  <section
    class="desk"
    id="desk"
    tabindex="-1"
    aria-label="The caretaker's desk"
    aria-live="polite"
  >
    if game.beat != :still {
      <Commentary/>
    } else if game.feud.is_at_peace() {
      <Peace/>
    } else if game.feud.is_over() {
      <Defeat/>
    } else if game.chosen is some(act) {
      <Choice act={act}/>
    } else if game.feud.days_used() == 0 {
      <Arrival/>
    } else {
      <Morning/>
    }
  </section>
}

table advice(place: Place) -> Str {
  :street(1)          => "You're the caretaker, and you have a week to leave neither tower feeling owed. Each card shows what the two towers think it's worth. Pick one that's cheap for the sender and precious to the receiver, and mind the night: a tower that still feels owed will get even."
  :street(2)          => "Nobody has noted what these two think of food or laundry. Work it out from their chronicles: if 2 food came to 6 points, then food is worth 3. You can stage mishaps here too, which keep a tower busy for a night."
  :street(3)          => "Your notes are blank, so start with the simplest entry in each chronicle. Repayments are the largest deeds of all, but a tower will only make one when it doesn't feel owed."
  :street(4)          => "Some revenges do much more harm than they settle. Look at what each tower has up its sleeve, and leave it owed an amount that steers it to a gentler one."
  :street(5)          => "The best bargain isn't always the best first move. Think about which day you'll need each card, and who will be in a mood to repay."
  :street(6)          => "Three caretakers have resigned from this yard. There is a way, but it has very little to spare."
  :street(_)          => "Word of your work has spread. The names over these doors may be familiar, but the people behind them have standards and grudges all their own."
  :avenue(:conjurer)  => "On the avenues, no trick works twice. A revenge that a tower takes this week is spent, and next time it has to choose from what's left. Watch what's crossed out up their sleeves, since the gentle ones run out too."
  :avenue(:umbrella)  => "The almanac under the picture tells the whole week's weather, and it's never wrong. No favor can be sent in the rain, so save a mishap or a repayment for a wet day."
  :avenue(:windmill)  => "On a windy day, favors go only with the wind. Work out which way you want each one sent, and then look in the almanac for a day that will carry it."
  :avenue(:playhouse) => "A tower that's out for the night takes no revenge, however much it's owed, though it can still suffer one. So that's the day to leave it with a grievance, and to win the other one over."
  :avenue(_)          => "Rain, wind and outings are all in the almanac here, and no trick works twice. The move that looks best each morning won't get you to peace, so plan the week before you begin it."
}

view Arrival() {
  <h2>"{game.name(:west)} and {game.name(:east)} have been getting even for sixty years."</h2>
  <p class="tale">{advice(game.place)}</p>
  <footer>
    <p class="muted">"Peace can be made here in {game.puzzle.fewest_days} days."</p>
    <Sweep/>
  </footer>
}

view Commentary() {
  round = game.last_round
  day = date_of(game.feud.rounds.size - 1)
  nearest: Str = if game.is_avenue { "nearest unspent" } else { "nearest" }

  if game.beat.is_night {
    <h2>"{day} night"</h2>
    for side in Side.all {
      act = round.revenge.at(side) else continue
      <p class="tale">
        "{game.name(side)} feels owed {round.dusk.at(side)}. Its {nearest} revenge is worth {game.feud.towers.at(side).worth(act)}: {story(act).title}."
      </p>
    }
  } else {
    <h2>{day}</h2>
    <p class="tale">{news(round.deed)}</p>
  }
  <button class="small skip" on.click={game.skip_ahead()}>"Skip ahead"</button>
}

view Morning() {
  round = game.last_round

  <div class="morning">
    <div class="report">
      <h2>"{date_of(game.feud.rounds.size)} morning"</h2>
      <p class="tale">"Yesterday: {news(round.deed)}"</p>
      <Outcome round={round}/>
    </div>
    // If nobody strikes, the next morning comes at once. With a new button, a double click can't
    // sweep on that one too.
    <Sweep key={game.feud.days_used()}/>
  </div>
}

fn news(deed: Incident?) -> Text {
  done = deed else return "You swept the yard, and said nothing."
  (title, loser, gainer) =
    (story(done.act).title, game.name(done.loser), game.name(done.loser.other()))
  match done.act.kind {
    :favor => "{title}, sent from {loser} to {gainer}."
    :repayment => "{title}, paid by {loser} to {gainer}."
    :mishap => "{title}, at {loser}. {gainer} gets the blame."
    :revenge => "{title}, inflicted by {gainer} on {loser}."
  }
}

view Sweep() {
  <div class="sweep">
    <button class="small" on.click={game.spend_day(none)}>"Just sweep the yard today"</button>
    if forecast(game.feud, game.notes, none) is some(round) {
      <Outcome round={round} is_forecast={true}/>
    }
  </div>
}

view Peace() {
  days = game.feud.days_used()

  <div class="ending">
    <h2>"Both accounts are closed."</h2>
    <p class="tale">
      "{verdict()} They still agree on nothing, and they're having supper together."
    </p>
    <p class="score">
      "Peace took {days} days. "
      if days > game.puzzle.fewest_days {
        "It can be made in {game.puzzle.fewest_days}."
      } else {
        "Nobody could do it sooner."
      }
    </p>
    <div class="row">
      for i, next in game.place.onward() key i {
        <button class.primary={i == 0} on.click={game.go_to(next)}>
          {invitation(game.place, next)}
        </button>
      }
    </div>
  </div>
}

table invitation(here: Place, next: Place) -> Str {
  _          | :street(_) => "On to the next street"
  :street(_) | :avenue(_) => "On to the first avenue"
  :avenue(_) | :avenue(_) => "On to the next avenue"
}

fn verdict() -> Text {
  (west, east) = (game.name(:west), game.name(:east))
  match (-game.feud.owed.west, -game.feud.owed.east) {
    (0, 0) => "For once, both call it a draw."
    (lead, 0) => "{west} thinks it came out {lead} ahead, and {east} calls it a draw."
    (0, lead) => "{east} thinks it came out {lead} ahead, and {west} calls it a draw."
    (west_lead, east_lead) =>
      "Each is sure it came out ahead, {west} by {west_lead} and {east} by {east_lead}."
  }
}

view Defeat() {
  <div class="ending">
    <h2>"The week is over, and the feud isn't."</h2>
    <p class="tale">
      "Both towers have sent out for more ink. But you keep your notes, and there's always next Monday."
    </p>
    // Sunday has no morning after it, and is the night when a tower is likeliest to have run out.
    if game.is_avenue {
      <div class="report">
        <p class="tale">"Sunday: {news(game.last_round.deed)}"</p>
        <Outcome round={game.last_round}/>
      </div>
    }
    <button class="primary" on.click={game.restart_week()}>"Try the week again"</button>
  </div>
}
