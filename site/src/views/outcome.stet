// One round, from each tower's point of view. It shows both forecasts and what really happened.
import ../game
import ../rules/round { Round, is_peace }
import ../rules/sides { Side }
import ../stories { story }
import ../wording { standing }

pub view Outcome(round: Round, is_forecast: Bool = false) {
  <div class="outcome">
    <div class="times" aria-hidden="true">
      <i>
        if is_forecast { "Forecast" }
      </i>
      <span>"Dusk"</span>
      <span>"Revenge"</span>
      <span>"Dawn"</span>
    </div>
    for side in Side.all {
      <dl class="side-{side.name}">
        <dt>{game.name(side)}</dt>
        <Balance when="At dusk" owed={round.dusk.at(side)}/>
        <dd aria-label="Its revenge">{revenge_by(round, side)}</dd>
        <Balance when="At dawn" owed={round.dawn.at(side)}/>
      </dl>
    }
    if is_forecast and is_peace(round.dawn) {
      <p class="hope">"Peace, if your notes are right."</p>
    }
  </div>
}

view Balance(when: Str, owed: Int) {
  <dd class="balance" class.settled={owed <= 0} aria-label={when}>{standing(owed)}</dd>
}

fn revenge_by(round: Round, side: Side) -> Text {
  if round.revenge.at(side) is some(act) { return story(act).title }
  match round.excuse(side) {
    some(:busy) => "too busy"
    some(:out) => "out tonight"
    some(:nothing_left) => "nothing left"
    none => "none"
  }
}
