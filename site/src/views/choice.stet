// The two ways round that the chosen deed could be done, and what the notes predict for each.
import ./outcome { Outcome }
import ../game
import ../rules/acts { Act, Kind }
import ../rules/feud { is_willing }
import ../rules/notes { forecast }
import ../rules/round { Incident }
import ../rules/sides { Side }
import ../stories { rule_of, story }

pub view Choice(act: Act) {
  <p class="rule"><b>"{story(act).title}. "</b>{rule_today(act.kind)}</p>
  <div class="ways">
    for loser in Side.all { <Way deed={Incident { act, loser }}/> }
  </div>
}

fn rule_today(kind: Kind) -> Text {
  match (kind, game.feud.today().day.weather) {
    (:favor, :rain) => "No tower will send a favor today."
    (:favor, :wind(from)) => "Only {game.name(from)} will send a favor today."
    else => rule_of(kind)
  }
}

view Way(deed: Incident) {
  obstacle = obstacle_to(deed)

  <div class="way side-{deed.loser.name}">
    <button disabled={obstacle is not none} on.click={game.spend_day(deed)}>{order(deed)}</button>
    if obstacle is some(reason) {
      <p class="unknown">{reason}</p>
    } else if forecast(game.feud, game.notes, deed) is some(round) {
      <Outcome round={round} is_forecast={true}/>
    } else {
      <p class="unknown">
        "Fill in your notes on both towers to see what this should lead to, or just chance it."
      </p>
    }
  </div>
}

fn obstacle_to(deed: Incident) -> Text? {
  if not is_willing(game.feud.owed, deed) {
    return "“Us, repay them?” {game.name(deed.loser)} feels owed, and won't hear of it."
  }

  weather = game.feud.today().day.weather
  if weather.allows(deed) { return none }
  if weather is :wind(from) {
    "The wind blows from {game.name(from)} to {game.name(from.other())} today, and no favor can go against it."
  } else {
    "No favor can be sent in the rain."
  }
}

pub fn order(deed: Incident) -> Text {
  (loser, gainer) = (game.name(deed.loser), game.name(deed.loser.other()))
  match deed.act.kind {
    :favor => "Send from {loser} to {gainer}"
    :repayment => "Ask {loser} to repay {gainer}"
    :mishap | :revenge => "Stage it at {loser}"
  }
}
