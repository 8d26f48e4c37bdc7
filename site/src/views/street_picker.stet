import widgets/dialog
import ../art/yard { Yard }
import ../game
import ../rules/feud { Feud }
import ../rules/city { StreetNumber, last_street }
import ../rules/places { Place, all_avenues, all_streets }
import ../rules/records { record_on, tally }
import ../rules/streets { named_streets }

pub view StreetPicker(on.close) {
  var wanted: StreetNumber? = none

  fn go_to(place: Place) {
    game.go_to(place)
    on.close()
  }

  <dialog.Dialog class="picker" aria-label="Streets" on.close={on.close()}>
    <header>
      <h2>"Every street has its two towers"</h2>
      <button class="ghost" on.click={on.close()}>"Close"</button>
    </header>
    <div class="streets">
      for number in 1..=named_streets.size {
        <Postcard number={number} place={:street(number)} on.choose={go_to(:street(number))}/>
      }
    </div>
    <p class="tally">{summary(all_streets(), "streets")}</p>
    // This and the avenues come before the tiles, so that they aren't 94 presses of Tab away.
    <form on.submit={if @wanted is some(number) { go_to(:street(number)) }}>
      <p>"The city has {last_street} streets in all. Try number"</p>
      <input aria-label="Street number" inputmode="numeric" value={edit @wanted}/>
      <button disabled={@wanted is none}>"Go"</button>
    </form>
    <section class="avenues" aria-label="The avenues">
      <h3>"The avenues, where no trick works twice"</h3>
      <p>{summary(all_avenues(), "avenues")}</p>
      <div>
        for i, place in all_avenues() key i {
          <Postcard number={i + 1} place={place} on.choose={go_to(place)}/>
        }
      </div>
    </section>
    <h3>"The numbered streets"</h3>
    <div class="tiles">
      for number in named_streets.size + 1..=last_street {
        <Tile number={number} on.choose={go_to(:street(number))}/>
      }
    </div>
  </dialog.Dialog>
}

fn summary(places: [Place], noun: Str) -> Text {
  total = tally(game.progress, places)
  "{total.at_peace} of {places.size} {noun} at peace, {total.starred} with a star."
}

view Postcard(number: Int, place: Place, on.choose) {
  puzzle = place.puzzle()

  <button
    class="plain postcard"
    aria-label="{puzzle.name}: {record_line(place)}"
    aria-current={place == game.place}
    style.--west={puzzle.houses.west.color}
    style.--east={puzzle.houses.east.color}
    on.click={on.choose()}
  >
    <Yard houses={puzzle.houses} owed={Feud(puzzle.setup).owed}/>
    <b>"{number}. {puzzle.name}"</b>
    <span class="record">{record_line(place)}</span>
  </button>
}

view Tile(number: StreetNumber, on.choose) {
  place = Place.street(number)
  record = record_on(game.progress, place)

  <button
    class="plain tile"
    class.feuding={record is :feuding}
    class.settled={record is :settled(_)}
    class.starred={record is :starred(_)}
    aria-label="{place.title()}: {record_line(place)}"
    aria-current={place == game.place}
    on.click={on.choose()}
  >
    <b>"{number}"</b>
    match record {
      :feuding => {}
      :settled(days) => <small>"{days} days"</small>
      :starred(days) => <small>"★ {days} days"</small>
    }
  </button>
}

fn record_line(place: Place) -> Text {
  match record_on(game.progress, place) {
    :feuding => "Still feuding"
    :settled(days) => "Peace in {days} days. Try for {place.fewest_days()}."
    :starred(days) => "★ Peace in {days} days"
  }
}
