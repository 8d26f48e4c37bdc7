// All that the caretaker has on one tower.
import widgets/tabs
import ./sleeve { Sleeve }
import ./chronicle { Chronicle }
import ./notebook { Notebook }
import ../game
import ../rules/sides { Side }
import ../wording { standing }

table Leaf  | title: Str {
  chronicle | "Their chronicle"
  sleeve    | "Up their sleeve"
}

pub view Dossier(side: Side) {
  var leaf = Leaf.chronicle

  <section class="dossier side-{side.name}" id="tower-{side.name}" aria-label={game.name(side)}>
    <header>
      <h2>{game.name(side)}</h2>
      <p class="total">{standing(game.owed.at(side))}</p>
    </header>
    <Notebook side={side}/>
    <tabs.Tabs
      id="leaves-{side.name}"
      aria-label="About {game.name(side)}"
      items={Leaf.all}
      selected={@leaf}
      on.select={@leaf = value}
    >
      view label(choice) { {choice.title} }
    </tabs.Tabs>
    <tabs.Panel id="leaves-{side.name}" class="pages">
      match @leaf {
        :chronicle => <Chronicle side={side}/>
        :sleeve => <Sleeve side={side}/>
      }
    </tabs.Panel>
  </section>
}
