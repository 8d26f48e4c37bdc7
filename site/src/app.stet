import icons { Icon }
import ./views/street_picker { StreetPicker }
import ./views/desk { Desk }
import ./views/hand { Hand }
import ./views/help { Help }
import ./views/hint { Hint }
import ./views/scene { Scene }
import ./views/week { Week }
import ./game
import ./saving { Condition }
import ./views/dossier { Dossier }

type Popup = hint | help | streets

table warning_of(condition: Condition) -> Str? {
  :missing or :sound => none
  :salvaged          => "Part of your saved game couldn't be read. The rest has been kept."
  :unreadable        => "Your saved game couldn't be read, so the page has opened without it."
}

view Page() {
  var popup: Popup? = none

  // The cat and the postcards both know how the round ends.
  fn open_after_round(next: Popup) {
    game.skip_ahead()
    @popup = next
  }

  <div
    class="page light"
    class.acting={game.beat != :still}
    style.--west={game.houses.west.color}
    style.--east={game.houses.east.color}
  >
    <header>
      <h1>"Both Towers Are Owed"</h1>
      <p class="street">{game.puzzle.name}</p>
      <button disabled={game.is_celebrating} on.click={open_after_round(:hint)}>
        <Icon name={icons.cat}/>"Ask the cat"
      </button>
      <button on.click={@popup = :help}><Icon name={icons.book_open}/>"Rules"</button>
      <button on.click={open_after_round(:streets)}><Icon name={icons.signpost}/>"Streets"</button>
    </header>
    <main class.avenue={game.is_avenue}>
      <div class="middle">
        if warning_of(game.save_condition) is some(warning) {
          <p class="alert warning" role="alert">{warning}</p>
        }
        <div class="picture">
          <div class="scene" id="scene"><Scene/></div>
          <Week/>
        </div>
        <Hand/>
        <Desk/>
      </div>
      <Dossier side={:west}/>
      <Dossier side={:east}/>
    </main>
    match @popup {
      some(:hint) => <Hint on.close={@popup = none}/>
      some(:help) => <Help on.close={@popup = none}/>
      some(:streets) => <StreetPicker on.close={@popup = none}/>
      none => {}
    }
  </div>
}
