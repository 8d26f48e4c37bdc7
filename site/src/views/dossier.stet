// All that the caretaker has on one tower.
import ./chronicle { Chronicle }
import ./notebook { Notebook }
import ../game
import ../rules/sides { Side }

pub view Dossier(side: Side) {
  owed = game.feud.owed.at(side)

  <section class="dossier side-{side.name}" id="tower-{side.name}" aria-label={game.name(side)}>
    <header>
      <h2>{game.name(side)}</h2>
      <p class="total">
        if owed > 0 { "is owed {owed}" } else if owed == 0 { "is even" } else { "owes {-owed}" }
      </p>
    </header>
    <Notebook side={side}/>
    <div class="pages"><Chronicle side={side}/></div>
  </section>
}
