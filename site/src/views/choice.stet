// The two ways round that the chosen deed could be done, and what the notes predict for each.
import ./outcome { Outcome }
import ../game
import ../rules/acts { Act, Kind }
import ../rules/notes { forecast }
import ../rules/round { Incident }
import ../rules/sides { Side }
import ../stories { story }
import ../wording { order, rule_of }

pub view Choice(act: Act) {
  <p class="rule"><b>"{story(act).title}. "</b>{rule_today(act.kind)}</p>
  <div class="ways">
    for loser in Side.all { <Way deed={Incident { act, loser }}/> }
  </div>
}

fn rule_today(kind: Kind) -> Text {
  match (kind, game.feud.today().day.weather) {
    (:favor, :rain) => "No tower will send a favor today."
    (:favor, :wind(from)) => "Only {game.name(from)} will send a favor today."
    else => rule_of(kind)
  }
}

view Way(deed: Incident) {
  obstacle = obstacle_to(deed)

  <div class="way side-{deed.loser.name}">
    <button disabled={obstacle is not none} on.click={game.spend_day(deed)}>
      {order(game.houses, deed)}
    </button>
    if obstacle is some(reason) {
      <p class="unknown">{reason}</p>
    } else if forecast(game.feud, game.notes, deed) is some(round) {
      <Outcome round={round} is_forecast={true}/>
    } else {
      <p class="unknown">
        "Fill in your notes on both towers to see what this should lead to, or just chance it."
      </p>
    }
  </div>
}

fn obstacle_to(deed: Incident) -> Text? {
  (loser, gainer) = (game.name(deed.loser), game.name(deed.loser.other()))
  match try game.feud.refusal(deed) {
    :unwilling => "“Us, repay them?” {loser} feels owed, and won't hear of it."
    :weather if game.feud.today().day.weather == :rain => "No favor can be sent in the rain."
    :weather => "The wind blows from {gainer} to {loser} today, and no favor can go against it."
    // The desk offers no choice once the week is over, or of a card that's gone.
    :at_peace | :out_of_time | :not_in_hand => none
  }
}
