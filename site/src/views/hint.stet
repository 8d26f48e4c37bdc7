// The cat has watched both towers for years. It says a little at first, and more if it's pressed.
import widgets/dialog
import ../art/people { Cat }
import ../game
import ../rules/acts { Concern }
import ../rules/round { Incident }
import ../rules/sides { Side }
import ../rules/solver { quickest_peace }
import ../stories { story }
import ../wording { order }

pub view Hint(on.close) {
  var secret = ""
  live plan = quickest_peace(game.feud)

  // Another tab may change the game while this is open.
  task forget_secret {
    restart on game.place, game.visit

    @secret = ""
  }

  <dialog.Dialog aria-label="The cat's advice" on.close={on.close()}>
    <div class="hint" aria-live="polite">
      <svg class="inked" viewBox="-20 -32 44 36" width="110" aria-hidden="true"><Cat/></svg>
      if @plan is some([]) {
        <h2>"There's nothing left to settle."</h2>
      } else if @plan is some(days) {
        <h2>"Peace is {days.size.with_noun("day", "days")} away."</h2>
      } else {
        <h2>"There's no way to peace from here."</h2>
        <p>"Undo a day, or start over. You'll keep your notes."</p>
      }
      if not @secret.is_empty() { <p class="secret">{@secret}</p> }
      <div class="row">
        <button on.click={@secret = correction()}>"Check my notes"</button>
        if @plan is some([first, ..]) {
          <button on.click={@secret = instruction(first)}>"What should I do?"</button>
        }
        <button class="primary" on.click={on.close()}>"Thanks, cat"</button>
      </div>
    </div>
  </dialog.Dialog>
}

// Gives away one weight that's blank or wrong in the notes.
fn correction() -> Text {
  for side in Side.all {
    for concern in Concern.all {
      weight = game.feud.towers.at(side).standards.weight(concern)
      if game.notes.at(side).at(concern) != weight {
        return "To {game.name(side)}, {concern.name} is worth {weight}."
      }
    }
  }

  "Your notes are right."
}

fn instruction(deed: Incident?) -> Text {
  if deed is some(next) {
    "{story(next.act).title}: {order(game.houses, next)}."
  } else {
    "Just sweep the yard today."
  }
}
