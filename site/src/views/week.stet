import icons { Icon }
import ../game
import ../rules/almanac { Day }
import ../wording { weekdays }

pub view Week() {
  days_used = game.feud.days_used()
  today = if game.beat == :still { days_used } else { days_used - 1 }

  <div class="week">
    <ol
      class.almanac={game.is_avenue}
      aria-label={if game.is_avenue { "The almanac" } else { "Your week" }}
    >
      for i, day in weekdays key i {
        <li class.spent={i < today} aria-current={i == today and not game.has_ended}>
          <span class="day">{day.first_bytes(3)}</span>
          if game.feud.almanac is some(almanac) { <Outlook day={almanac[i]}/> }
        </li>
      }
    </ol>
    <div class="row">
      <button class="ghost small" disabled={days_used == 0} on.click={game.undo_day()}>
        <Icon name={icons.undo_2}/>"Undo"
      </button>
      <button class="ghost small" disabled={days_used == 0} on.click={game.restart_week()}>
        <Icon name={icons.rotate_ccw}/>"Start over"
      </button>
    </div>
  </div>
}

view Outlook(day: Day) {
  <span class="outlook">
    match day.weather {
      :fair => <span><Icon name={icons.sun}/>"Fair"</span>
      :rain => <span class="notable"><Icon name={icons.cloud_rain}/>"Rain"</span>
      :wind(from) => <span class="notable">
        <Icon name={if from == :west { icons.move_right } else { icons.move_left }}/>
        "Wind from {game.name(from)}"
      </span>
    }
    if day.out is some(side) {
      <span class="notable"><Icon name={icons.door_open}/>"{game.name(side)} out"</span>
    }
  </span>
}
