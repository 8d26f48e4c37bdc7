// The panel under the picture, which says what has happened and what can be done next.
import ./choice { Choice }
import ./outcome { Outcome }
import ../game
import ../rules/notes { forecast }
import ../rules/sides { Side }
import ../stories { story }
import ../wording { advice, date_of, invitation, news, verdict }

pub view Desk() {
  <section
    class="desk"
    id="desk"
    tabindex="-1"
    aria-label="The caretaker's desk"
    aria-live="polite"
  >
    if game.beat != :still {
      <Commentary/>
    } else if game.feud.is_at_peace() {
      <Peace/>
    } else if game.feud.is_over() {
      <Defeat/>
    } else if game.chosen is some(act) {
      <Choice act={act}/>
    } else if game.feud.days_used() == 0 {
      <Arrival/>
    } else {
      <Morning/>
    }
  </section>
}

view Arrival() {
  <h2>"{game.name(:west)} and {game.name(:east)} have been getting even for sixty years."</h2>
  <p class="tale">{advice(game.place)}</p>
  <footer>
    <p class="muted">"Peace can be made here in {game.puzzle.fewest_days} days."</p>
    <Sweep/>
  </footer>
}

view Commentary() {
  round = game.last_round
  day = date_of(game.feud.rounds.size - 1)
  nearest: Str = if game.is_avenue { "nearest unspent" } else { "nearest" }

  if game.beat.is_night {
    <h2>"{day} night"</h2>
    for side in Side.all {
      act = round.revenge.at(side) else continue
      <p class="tale">
        "{game.name(side)} feels owed {round.dusk.at(side)}. Its {nearest} revenge is worth {game.feud.towers.at(side).worth(act)}: {story(act).title}."
      </p>
    }
  } else {
    <h2>{day}</h2>
    <p class="tale">{news(game.houses, round.deed)}</p>
  }
  <button class="small skip" on.click={game.skip_ahead()}>"Skip ahead"</button>
}

view Morning() {
  round = game.last_round

  <div class="morning">
    <div class="report">
      <h2>"{date_of(game.feud.rounds.size)} morning"</h2>
      <p class="tale">"Yesterday: {news(game.houses, round.deed)}"</p>
      <Outcome round={round}/>
    </div>
    // If nobody strikes, the next morning comes at once. With a new button, a double click can't
    // sweep on that one too.
    <Sweep key={game.feud.days_used()}/>
  </div>
}

view Sweep() {
  <div class="sweep">
    <button class="small" on.click={game.spend_day(none)}>"Just sweep the yard today"</button>
    if forecast(game.feud, game.notes, none) is some(round) {
      <Outcome round={round} is_forecast={true}/>
    }
  </div>
}

view Peace() {
  days = game.feud.days_used()

  <div class="ending">
    <h2>"Both accounts are closed."</h2>
    <p class="tale">
      "{verdict(game.houses, game.feud.owed)} They still agree on nothing, and they're having supper together."
    </p>
    <p class="score">
      "Peace took {days} days. "
      if days > game.puzzle.fewest_days {
        "It can be made in {game.puzzle.fewest_days}."
      } else {
        "Nobody could do it sooner."
      }
    </p>
    <div class="row">
      for i, next in game.place.onward() key i {
        <button class.primary={i == 0} on.click={game.go_to(next)}>
          {invitation(game.place, next)}
        </button>
      }
    </div>
  </div>
}

view Defeat() {
  <div class="ending">
    <h2>"The week is over, and the feud isn't."</h2>
    <p class="tale">
      "Both towers have sent out for more ink. But you keep your notes, and there's always next Monday."
    </p>
    // Sunday has no morning after it, and is the night when a tower is likeliest to have run out.
    if game.is_avenue {
      <div class="report">
        <p class="tale">"Sunday: {news(game.houses, game.last_round.deed)}"</p>
        <Outcome round={game.last_round}/>
      </div>
    }
    <button class="primary" on.click={game.restart_week()}>"Try the week again"</button>
  </div>
}
