// The revenges that a tower knows, valued by the caretaker's notes.
import ./amounts { Amounts }
import ../art/props { PropIcon }
import ../game
import ../rules/sides { Side }
import ../rules/steering { Picked, when_picked }
import ../stories { story }
import ../wording { price_tag, rule_of }

pub view Sleeve(side: Side) {
  revenges = game.feud.towers.at(side).revenges
  (notes, spent) = (game.notes.at(side), game.spent.at(side))

  <p class="how">
    {rule_of(:revenge)}
    if game.is_avenue { " Here it picks only from those that aren't spent." }
    " These values are from your notes."
    if revenges.any(act => not spent.has(act) and notes.worth(act) is none) {
      " Fill in {game.name(side)}'s blanks to see when each revenge is picked."
    }
  </p>
  <ul>
    for act in notes.cheapest_first(revenges) {
      is_spent = spent.has(act)

      <li class.spent={is_spent}>
        <PropIcon act={act}/>
        <div>
          <h3>
            if is_spent {
              <s>{story(act).title}</s>" "<small>"spent"</small>
            } else {
              {story(act).title}
            }
          </h3>
          <Amounts act={act}/>
          <p class="effect">
            "Settles "
            <b>{price_tag(notes.worth(act))}</b>
            ", but {game.name(side.other())} counts "
            <b>{price_tag(game.notes.at(side.other()).worth(act))}</b>
          </p>
          if when_picked(notes, revenges, spent, act) is some(picked) {
            <p class="picked">{picked_line(picked)}</p>
          }
        </div>
      </li>
    }
  </ul>
}

fn picked_line(picked: Picked) -> Text {
  match picked {
    :when_owed(least, none) => "Picked when owed {least} or more"
    :when_owed(least, some(most)) if least == most => "Picked when owed {least}"
    :when_owed(least, some(most)) => "Picked when owed {least} to {most}"
    :passed_over(taken) => "Passed over for {story(taken).title}"
  }
}
