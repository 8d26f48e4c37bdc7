// The deeds that the caretaker has left, pegged on a line.
import ./amounts { Amounts }
import ../art/props { PropIcon }
import ../game
import ../rules/acts { Act }
import ../rules/sides { Side }
import ../stories { story }
import ../wording { price_tag }

pub view Hand() {
  if game.has_ended { return }
  <div class="hand" role="group" aria-label="What you could arrange">
    for act in game.feud.hand { <Card act={act}/> }
  </div>
}

view Card(act: Act) {
  <button
    class="plain deed {act.kind.name}"
    aria-label={story(act).title}
    aria-describedby="about-{act.name}"
    aria-pressed={game.chosen == act}
    on.click={game.pick(act)}
  >
    <span class="kind">{act.kind.name}</span>
    <PropIcon act={act}/>
    <b>{story(act).title}</b>
    <span class="about" id="about-{act.name}">
      <Amounts act={act}/>
      for side in Side.all {
        <span class="worth side-{side.name}">
          <span class="sr-only">"{game.name(side)}: "</span>
          {price_tag(game.notes.at(side).worth(act))}
        </span>
      }
    </span>
  </button>
}
