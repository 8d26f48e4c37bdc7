// All that the caretaker has on one tower.
import ./chronicle { Chronicle }
import ./notebook { Notebook }
import ../game
import ../rules/sides { Side }
import ../stories { standing }

pub view Dossier(side: Side) {
  <section class="dossier side-{side.name}" id="tower-{side.name}" aria-label={game.name(side)}>
    <header>
      <h2>{game.name(side)}</h2>
      <p class="total">{standing(game.owed.at(side))}</p>
    </header>
    <Notebook side={side}/>
    <div class="pages"><Chronicle side={side}/></div>
  </section>
}
