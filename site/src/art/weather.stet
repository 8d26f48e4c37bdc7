// Rain and wind, drawn over the yard. The motion is all in weather.css.
import ../rules/sides { Side }

pub view Rain() {
  <path
    class="gray"
    d="M262 62q-4 -26 26 -26q12 -26 46 -16q22 -16 48 2q30 -14 48 6q34 -14 52 8q50 -6 52 26z"
  />
  <g class="rainfall">
    for i in 0..44 {
      <path
        style.animation-delay="{-i * 170}ms"
        d="M{240 + i * 67 % 326} {70 + i * 113 % 270}l-4 14"
      />
    }
  </g>
  <path class="blue fine" d="M290 388a30 5 0 1 0 0 -.1zM440 390a38 5 0 1 0 0 -.1z"/>
}

// This is drawn blowing from the west, and mirrored if it's from the east.
pub view Wind(from: Side) {
  <g
    class="gusts from-{from.name}"
    transform={if from == :east { "matrix(-1 0 0 1 800 0)" } else { "scale(1)" }}
  >
    for i, (x, y) in [(250, 84), (380, 226), (262, 262), (400, 300)] key i {
      <g transform="translate({x} {y})">
        <path
          style.animation-delay="{-i * 400}ms"
          d="M0 0q30 -10 60 0t60 0m-15 -4l15 4l-8 13M14 -14h44a8 8 0 1 0 -8 -9"
        />
      </g>
    }
  </g>
}
