import widgets/dialog
import ../art/yard { Yard }
import ../game
import ../rules/feud { Feud }
import ../rules/city { StreetNumber, last_street }
import ../rules/streets { named_streets }

pub view StreetPicker(on.close) {
  var wanted: StreetNumber? = none

  fn go_to(number: StreetNumber) {
    game.go_to(number)
    on.close()
  }

  <dialog.Dialog class="picker" aria-label="Streets" on.close={on.close()}>
    <header>
      <h2>"Every street has its two towers"</h2>
      <button class="ghost" on.click={on.close()}>"Close"</button>
    </header>
    <div class="streets">
      for number in 1..=named_streets.size { <Postcard number={number} on.choose={go_to(number)}/> }
    </div>
    <form on.submit={if @wanted is some(number) { go_to(number) }}>
      <p>"The city has {last_street} streets in all. Try number"</p>
      <input aria-label="Street number" inputmode="numeric" value={edit @wanted}/>
      <button disabled={@wanted is none}>"Go"</button>
    </form>
  </dialog.Dialog>
}

view Postcard(number: StreetNumber, on.choose) {
  street = named_streets[number - 1]

  <button
    class="plain postcard"
    aria-label={street.name}
    aria-current={number == game.number}
    style.--west={street.houses.west.color}
    style.--east={street.houses.east.color}
    on.click={on.choose()}
  >
    <Yard houses={street.houses} owed={Feud(street.setup).owed}/>
    <b>"{number}. {street.name}"</b>
    <span class="record">
      match game.progress.visit(number).best {
        none => "Still feuding"
        some(days) if days <= street.fewest_days => "★ Peace in {days} days"
        some(days) => "Peace in {days} days. Try for {street.fewest_days}."
      }
    </span>
  </button>
}
