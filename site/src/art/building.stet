// One tower, with its residents at the windows and its claim painted on a bedsheet.
import ./people { Look, Mood, Resident }
import ../rules/sides { Side }
import ../rules/puzzle { House }

// The east tower is the west one's mirror image, so `inward` is the way to the yard.
pub view Building(side: Side, house: House, owed: Int, mood: Mood, is_out: Bool, is_night: Bool) {
  inward = if side == :west { 1 } else { -1 }
  is_empty = is_out and is_night

  <g
    class="side-{side.name}"
    class.deserted={is_empty}
    transform="translate({400 - 275 * inward} 0)"
  >
    if side == :west { <WaterTank/> } else { <Cupola/> }
    <path class="house" d="M-100 62h200v312h-200z"/>
    <path
      class="bricks"
      d="M-40 112h14m-8 7h14M24 146h14M-94 160h12M26 292h14m-20 7h14M-42 318h14M82 290h12M80 156h12"
    />
    <path class="house-dark" d="M-107 54h214v12h-214zM-100 358h200v16h-200z"/>
    <rect class="white" x="-70" y="68" width="140" height="23" rx="3"/>
    <text class="name" y="85">{house.title}</text>

    for i, (column, sill) in [
      (-1, 146), (0, 146), (1, 146), (1, 212), (1, 278), (-1, 344), (1, 344),
    ]
        key i {
      <g transform="translate({column * 64 * inward} {sill})">
        <path class="pane" d="M-20 0v-34q0 -12 20 -12t20 12v34z"/>
        if not is_empty {
          <g class="figure {mood.name}" style.animation-delay="{-i * 370}ms">
            <Resident look={Look.all[(i * 2 + Int(house)) % Look.all.size]} mood={mood}/>
          </g>
        }
        <path class="white" d="M-24 0h48v5h-48z"/>
      </g>
    }

    <path class="brown" d="M-22 374v-44q0 -20 22 -20t22 20v44zM0 310v64M-5 344v4M5 344v4"/>
    if is_out { <DoorSign/> }
    <g transform="translate({-30 * inward} 166)"><Bedsheet owed={owed}/></g>
  </g>
}

view Bedsheet(owed: Int) {
  <g class="bedsheet" class.settled={owed <= 0}>
    <path
      class="white"
      d="M-60 0q60 9 120 0q-4 55 2 116q-18 8 -32 2t-31 0t-30 0t-31 -1q6 -60 2 -117z"
    />
    <path class="tan fine" d="M-57 -6h6v14h-6zM51 -6h6v14h-6z"/>
    <text class="plea" y="30">
      if owed > 0 { "We are owed" } else if owed == 0 { "We are even" } else { "Fine, we owe" }
    </text>
    <text class="sum" y="92" key={owed}>"{owed.abs()}"</text>
  </g>
}

view DoorSign() {
  <g class="door-sign" transform="translate(0 312) rotate(-4)">
    <path class="fine" d="M-24 10l24 -10l24 10"/>
    <rect class="gold" x="-42" y="10" width="84" height="48" rx="4"/>
    <text y="31">"Out"</text>
    <text y="50">"tonight"</text>
  </g>
}

view WaterTank() {
  <path d="M-72 54l3 -12M-40 54l-3 -12M-70 53l26 -10M40 54v-32M28 26h24M31 33h18"/>
  <path class="brown" d="M-74 18h36v25h-36zM-74 26h36M-74 36h36"/>
  <path class="house-dark" d="M-78 18l22 -12l22 12zM66 54v-20h18v20z"/>
}

view Cupola() {
  <path class="house" d="M28 54v-18h48v18z"/>
  <path class="house-dark" d="M23 36q4 -20 29 -20t29 20zM-80 54v-18h14v18zM-60 54v-24h14v24z"/>
  <path class="gold" d="M52 16v-12l15 4l-15 4"/>
  <circle class="pane" cx="52" cy="45" r="5"/>
}
