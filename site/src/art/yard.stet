// The whole picture: the sky, the two towers, and the yard and clotheslines between them.
import ./building { Building }
import ./people { Caretaker, Cat, mood_when_owed }
import ./supper { Supper }
import ./weather { Rain, Wind }
import ../rules/almanac { Day }
import ../rules/round { Owed }
import ../rules/sides { Both, Side }
import ../rules/puzzle { House }
import ../wording { standing }

table Garment | outline: Literal {
  shirt       | "M-9 0h18l9 8l-5 6l-4 -3v18h-18v-18l-4 3l-5 -6z"
  sock        | "M-4 0h9v15l6 5q1 7 -6 6l-9 -7z"
  trousers    | "M-10 0h20l3 33h-10l-3 -22l-3 22h-10z"
  towel       | "M-13 0h26v27h-26zM-13 21h26"
  dress       | "M-6 0h12l-1 10l10 22h-30l10 -22z"
}

pub type Light = day | night | sunset

// The caretaker sneaks over to the tower that's named by `errand`.
pub view Yard(
  houses: Both<House>,
  owed: Owed,
  light: Light = :day,
  errand: Side? = none,
  day: Day = Day {},
  children: view() = view() {},
) {
  is_party = light == :sunset

  <svg
    class="inked yard {light.name}"
    class.wet={day.weather == :rain}
    class.blown-east={day.weather == :wind(:west)}
    class.blown-west={day.weather == :wind(:east)}
    viewBox="0 0 800 400"
    role="img"
    aria-label="{houses.west.title} says it {standing(owed.west)}. {houses.east.title} says it {standing(owed.east)}.{describe(day, houses)}"
  >
    <Backdrop/>
    match day.weather {
      :fair => {}
      :rain => <Rain/>
      :wind(from) => <Wind from={from}/>
    }
    <Clothesline/>
    <Pulleys/>
    <g
      class="caretaker"
      class.to-west={errand == :west or is_party}
      class.to-east={errand == :east}
    >
      <Caretaker mood={if is_party { :joyful } else { :content }}/>
    </g>
    if is_party { <Supper/> } else { <g transform="translate(470 338)"><Cat/></g> }
    for side in Side.all {
      <Building
        side={side}
        house={houses.at(side)}
        owed={owed.at(side)}
        mood={if is_party { :joyful } else { mood_when_owed(owed.at(side)) }}
        is_out={day.out == side}
        is_night={light == :night}
      />
    }
    children()
  </svg>
}

fn describe(day: Day, houses: Both<House>) -> Text {
  weather: Text = match day.weather {
    :fair => ""
    :rain => " It's raining."
    :wind(from) =>
      " The wind blows from {houses.at(from).title} to {houses.at(from.other()).title}."
  }

  if day.out is some(side) { "{weather} {houses.at(side).title} is out tonight." } else { weather }
}

view Backdrop() {
  <g stroke="none">
    <rect class="sky" width="800" height="400"/>
    <g class="stars">
      for i in 0..36 {
        <circle class="white" cx={i * 137 % 800} cy={8 + i * i * 29 % 210} r="1.3"/>
      }
    </g>
    <circle class="gold sun" cx="470" cy="52" r="26"/>
    <path class="white moon" d="M330 26a24 24 0 1 0 22 34a22 22 0 0 1 -22 -34z"/>
    <path
      class="white clouds"
      d="M250 66q0 -14 16 -14q6 -18 26 -12q12 2 14 12q18 -2 18 14zM490 236q0 -11 13 -11q6 -14 21 -9q9 2 10 10q14 -1 14 10z"
    />
    <path
      class="skyline"
      d="M0 374v-110h240v20h34v-34h38v48h26v-22h30l14 -42l14 42h12v18h40v-32h44v26h30v-16h278v102z"
    />
  </g>
  <path class="garden-wall fine" d="M-2 338h804v36h-804zM-2 345h804"/>
  <path class="paving" d="M-2 374h804v30h-804z"/>
  <path
    class="green fine"
    d="M226 374q-4 -24 14 -22q8 -14 20 -2q16 0 12 24zM574 374q4 -20 -12 -20q-10 -12 -19 0q-13 2 -10 20z"
  />
}

// The washing hangs along a parabola that sags by 16.
view Clothesline() {
  <path class="fine" d="M225 104q175 32 350 0"/>
  for i in 1..8 {
    <g
      class={if i % 2 == 0 { "side-west" } else { "side-east" }}
      transform="translate({225 + i * 350 / 8} {104 + i * (8 - i)})"
    >
      <path
        class="garment fine"
        class.white={i % 3 == 1}
        class.house={i % 3 != 1}
        style.animation-delay="{-i * 450}ms"
        d={Garment.all[i % Garment.all.size].outline}
      />
    </g>
  }
}

view Pulleys() {
  <path class="fine" d="M238 172h324M238 188h324"/>
  <path d="M225 180h13M575 180h-13" stroke-width="4"/>
  for x in [238, 562] {
    <circle class="gold" cx={x} cy="180" r="8"/>
    <circle class="black" cx={x} cy="180" r="1.5"/>
  }
}
