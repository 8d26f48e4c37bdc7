import ./art/yard { Yard }
import ./rules/feud { Feud }
import ./rules/streets { named_streets }

view Page() {
  street = named_streets[0]

  <main
    class="light"
    style.--west={street.houses.west.color}
    style.--east={street.houses.east.color}
  >
    <h1>"Both Towers Are Owed"</h1>
    <Yard houses={street.houses} owed={Feud(street.setup).owed}/>
  </main>
}
