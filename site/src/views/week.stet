import icons { Icon }
import ../game
import ../stories { weekdays }

pub view Week() {
  days_used = game.feud.days_used()
  today = if game.beat == :still { days_used } else { days_used - 1 }

  <div class="week">
    <ol aria-label="Your week">
      for i, day in weekdays key i {
        <li class.spent={i < today} aria-current={i == today and not game.has_ended}>
          {day.first_bytes(3)}
        </li>
      }
    </ol>
    <div class="row">
      <button class="ghost small" disabled={days_used == 0} on.click={game.undo_day()}>
        <Icon name={icons.undo_2}/>"Undo"
      </button>
      <button class="ghost small" disabled={days_used == 0} on.click={game.restart_week()}>
        <Icon name={icons.rotate_ccw}/>"Start over"
      </button>
    </div>
  </div>
}
