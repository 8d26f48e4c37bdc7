// Where the caretaker pencils in a tower's standards.
import ./amounts { ConcernIcon }
import ../game
import ../rules/acts { Concern }
import ../rules/sides { Side }
import ../rules/tower { max_weight }
import ../wording { concern_title }

pub view Notebook(side: Side) {
  account = game.account(side)
  explained =
    account.count(entry => game.notes.at(side).worth(entry.incident.act) == entry.points.abs())

  <div class="notebook">
    <h3>"Your notes: points per unit"</h3>
    <p class="fit" class.complete={explained == account.size}>
      "{explained} of {account.size} entries fit"
    </p>
    <div class="scales">
      for concern in Concern.all { <Scale side={side} concern={concern}/> }
    </div>
  </div>
}

view Scale(side: Side, concern: Concern) {
  is_inked = game.puzzle.known.has(concern)

  <div class="scale" class.known={is_inked}>
    <span class="label">
      <ConcernIcon concern={concern}/>{concern_title(concern)}
      if is_inked { <small>"known"</small> }
    </span>
    for weight in 1..=max_weight {
      <button
        class="plain"
        aria-label="{game.name(side)}: {concern.name} is worth {weight}"
        aria-pressed={game.notes.at(side).at(concern) == weight}
        disabled={is_inked}
        on.click={game.pencil(side, concern, weight)}
      >
        "{weight}"
      </button>
    }
  </div>
}
