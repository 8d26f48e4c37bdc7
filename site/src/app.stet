import ./art/yard { Yard }
import ./game
import ./views/dossier { Dossier }

view Page() {
  houses = game.street.houses

  <div class="page light" style.--west={houses.west.color} style.--east={houses.east.color}>
    <header><h1>"Both Towers Are Owed"</h1></header>
    <main>
      <div class="middle">
        <div class="picture"><Yard houses={houses} owed={game.feud.owed}/></div>
      </div>
      <Dossier side={:west}/>
      <Dossier side={:east}/>
    </main>
  </div>
}
