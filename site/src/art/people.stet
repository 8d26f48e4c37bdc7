// The residents, the caretaker and the cat. Each is drawn standing on the origin.

pub table Mood | brows: Literal                        | mouth: Literal {
  furious      | "M-7 -26l5 3M7 -26l-5 3"              | "M-4 -12q4 -7 8 0z"
  cross        | "M-7 -25l5 1.5M7 -25l-5 1.5"          | "M-3.5 -13q3.5 -3 7 0"
  content      | "M-6 -24.5h3M6 -24.5h-3"              | "M-3.5 -15q3.5 3 7 0"
  joyful       | "M-6 -24q2 -2 4 -1M6 -24q-2 -2 -4 -1" | "M-5 -16q5 8 10 0z"
}

pub table mood_when_owed(owed: Int) -> Mood {
  ..=0   => :content
  1..=14 => :cross
  else   => :furious
}

pub table Look | skin: Literal | hair_color: Literal | hair: Literal {
  bun          | "#f6d2b0"     | "#d9d9de"           | "M-11 -22q0 -10 7 -10a5 5 0 1 1 8 0q7 0 7 10q-4 -7 -11 -7t-11 7z"
  cap          | "#b97d52"     | "#59606e"           | "M-11 -27q2 -9 13 -8q7 1 8 6l6 2z"
  curls        | "#9a6543"     | "#33282b"           | "M-11 -19q-7 -3 -3 -9q-1 -7 6 -7q3 -5 8 -3q5 -2 8 3q7 0 6 7q4 6 -3 9q0 -10 -11 -10t-11 10z"
  tufts        | "#f0c09a"     | "#ffffff"           | "M-10 -26q-8 2 -3 9l2 -1zM10 -26q8 2 3 9l-2 -1z"
  bob          | "#e3ab7e"     | "#b4482a"           | "M-13 -11q-3 -23 13 -23t13 23l-3 -2q2 -12 -4 -16q-6 2 -13 1q-5 4 -3 15z"
}

pub view Resident(look: Look, mood: Mood) {
  <g class="fine resident mood-{mood.name}">
    <path class="house-dark" d="M-14 0q0 -10 14 -10t14 10z"/>
    <circle cy="-20" r="11" fill={look.skin}/>
    <path d={look.hair} fill={look.hair_color}/>
    <path d="M-4 -20v.1M4 -20v.1" stroke-width="2.6"/>
    <path d={mood.brows}/>
    <path d={mood.mouth} class.white={mood is :furious | :joyful}/>
  </g>
}

pub view Caretaker(mood: Mood) {
  <g class="fine">
    <path d="M-5 -14v13h-5M5 -14v13h5" stroke-width="4"/>
    <path class="blue" d="M-13 -12q-2 -28 13 -28t13 28z"/>
    <path d="M-6 -28h12v8h-12zM11 -31l11 4M19 -52l6 40"/>
    <path class="gold" d="M20 -13l9 -1l6 14h-17z"/>
    <g transform="translate(0 -29)">
      <circle cy="-20" r="11" fill="#e8b68c"/>
      <path class="green" d={Look.cap.hair}/>
      <path d="M-4 -20v.1M4 -20v.1" stroke-width="2.6"/>
      <path d={mood.mouth}/>
    </g>
  </g>
}

pub view Cat() {
  <g class="fine">
    <path d="M7 -2q13 0 10 -13" stroke-width="3.5"/>
    <path class="black" d="M-8 0q-2 -11 3 -15q-4 -3 -3 -13l5 4h6l5 -4q1 10 -3 13q5 4 3 15z"/>
    <path d="M-3 -20v.5M3 -20v.5" stroke="#f4c24c" stroke-width="2.5"/>
  </g>
}
