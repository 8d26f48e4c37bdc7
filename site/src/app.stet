import icons { Icon }
import ./views/street_picker { StreetPicker }
import ./views/desk { Desk }
import ./views/hand { Hand }
import ./views/scene { Scene }
import ./views/week { Week }
import ./game
import ./views/dossier { Dossier }

view Page() {
  var is_picking = false

  houses = game.street.houses

  <div class="page light" style.--west={houses.west.color} style.--east={houses.east.color}>
    <header>
      <h1>"Both Towers Are Owed"</h1>
      <p class="street">{game.street.name}</p>
      <button on.click={@is_picking = true}><Icon name={icons.signpost}/>"Streets"</button>
    </header>
    <main>
      <div class="middle">
        <div class="picture" id="picture"><Scene/><Week/></div>
        <Hand/>
        <Desk/>
      </div>
      <Dossier side={:west}/>
      <Dossier side={:east}/>
    </main>
    if @is_picking { <StreetPicker on.close={@is_picking = false}/> }
  </div>
}
