import ../art/action { Action }
import ../art/yard { Light, Yard }
import ../game

pub view Scene() {
  round = game.last_round
  light: Light = if game.is_celebrating {
    :sunset
  } else if game.beat.is_night {
    :night
  } else {
    :day
  }

  is_sneaking = game.beat == :doing and round.deed?.act.kind == :mishap

  <Yard
    houses={game.houses}
    owed={game.owed}
    light={light}
    day={game.day}
    errand={if is_sneaking { round.deed?.loser } else { none }}
  >
    <Action round={round} beat={game.beat}/>
  </Yard>
}
