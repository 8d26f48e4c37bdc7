// A small drawing of each act, in a square of 64 units.
import ../rules/acts { Act }

// A shape's paint is one of the classes in style.css, or "line" for none.
type Shape = (Literal, Literal)

pub view Prop(act: Act) {
  <g transform="translate(-32 -32)" data-act={act.name}>
    for i, (paint, outline) in shapes(act) key i { <path class={paint} d={outline}/> }
  </g>
}

pub view PropIcon(act: Act) {
  <svg class="inked prop" viewBox="-32 -32 64 64" aria-hidden="true"><Prop act={act}/></svg>
}

fn shapes(act: Act) -> List<Shape> {
  match act {
    :slippers => [
      ("tan", "M10 30h19l-2 21q-7 10 -14 0zM35 30h19l-3 21q-7 10 -14 0z"),
      ("red", "M8 35q-2 -27 11 -27t11 27q-11 -6 -22 0zM34 35q-2 -27 11 -27t11 27q-11 -6 -22 0z"),
      ("white", "M19 16a5 5 0 1 0 .1 0zM45 16a5 5 0 1 0 .1 0z"),
    ]
    :soup => [
      ("blue", "M6 32q0 17 16 22v4h20v-4q16 -5 16 -22z"),
      ("gold", "M6 32a26 6 0 0 0 52 0a26 6 0 0 0 -52 0z"),
      ("line", "M21 21q-5 -4 0 -7t0 -7M32 20q-5 -4 0 -8t0 -8M43 21q-5 -4 0 -7t0 -7"),
    ]
    :ironing => [
      ("red", "M6 44q6 -26 28 -26h20l3 26z"),
      ("white", "M25 33q4 -8 11 -8h11l1 8z"),
      ("gray", "M5 44h53v7h-53z"),
      ("line", "M10 24q-5 -4 0 -7t0 -7M19 16q-4 -4 1 -9"),
    ]
    :rosette => [
      ("blue", "M23 36l-8 21l9 -2l5 6l4 -22zM41 36l8 21l-9 -2l-5 6l-4 -22z"),
      ("red", "M32 3l6 5l8 0l2 8l5 7l-5 7l-2 8l-8 0l-6 5l-6 -5l-8 0l-2 -8l-5 -7l5 -7l2 -8l8 0z"),
      ("gold", "M32 12a11 11 0 1 0 .1 0z"),
      ("line", "M29 20l4 -3v12"),
    ]
    :cocoa => [
      (
        "green",
        "M44 29q15 -1 14 11t-14 11v-6q8 1 8 -5t-8 -5zM10 25h35v25q0 8 -8 8h-19q-8 0 -8 -8z",
      ),
      ("brown", "M10 25a17.5 4 0 0 0 35 0a17.5 4 0 0 0 -35 0z"),
      ("white", "M28 35a8 8 0 1 0 7 12q-9 -1 -7 -12z"),
      ("line", "M22 16q-4 -3 0 -6t0 -6M33 16q-4 -3 0 -6t0 -6"),
    ]
    :cake => [
      ("brown", "M10 28h44v26h-44z"),
      (
        "pink",
        "M9 36q-2 -13 8 -13h30q10 0 8 13q-4 7 -9 0q-5 9 -9 0q-5 7 -10 0q-4 9 -9 0q-5 7 -9 0z",
      ),
      ("red", "M32 13a5 5 0 1 0 .1 0z"),
      ("white", "M3 53h58l-5 5h-48z"),
      ("line", "M32 13q0 -6 5 -8"),
    ]
    :quilt => [
      ("white", "M8 8h48v48h-48z"),
      ("blue", "M8 8h16v16h-16zM40 8h16v16h-16zM8 40h16v16h-16zM40 40h16v16h-16z"),
      ("gold", "M24 24h16v16h-16z"),
      (
        "red",
        "M32 11l5 5l-5 5l-5 -5zM32 43l5 5l-5 5l-5 -5zM16 27l5 5l-5 5l-5 -5zM48 27l5 5l-5 5l-5 -5z",
      ),
    ]
    :scarves => [
      ("green", "M34 22l8 30l13 -4l-9 -28zM17 20l-3 35h14l3 -33z"),
      ("gold", "M16 34h14l-.5 6h-14zM15 46h14l-.5 5h-14zM39 40l13 -4l2 6l-13 4z"),
      ("green", "M12 9q20 -7 40 0q5 8 -2 14q-18 7 -36 0q-7 -6 -2 -14z"),
      ("line", "M16 11q16 7 32 0M16 55v5M21 55v5M26 55v5M45 52l1 4M50 50l1 5M54 49l2 4"),
    ]
    :hush => [
      ("gold", "M27 7a25 25 0 1 0 27 35a22 22 0 0 1 -27 -35z"),
      ("line", "M12 33q4 5 9 1M22 46q4 3 8 1M35 23h7l-7 8h7M46 7h11l-11 13h11"),
    ]
    :feast => [
      ("tan", "M8 47q0 -25 23 -25t23 25z"),
      ("white", "M44 27l6 -8q-3 -6 3 -6q3 0 3 3q6 2 2 6l-4 0l-6 9z"),
      ("brown", "M26 42q-4 -12 17 -16l6 6q-8 18 -23 10z"),
      ("white", "M2 47h60l-7 8h-46z"),
      ("line", "M20 17q-4 -3 0 -6t0 -6M31 16q-4 -3 0 -6t0 -6"),
    ]
    :washer => [
      ("white", "M11 12h42v47h-42zM11 23h42M17 18h8M45 18h2"),
      ("gray", "M32 27a14 14 0 1 0 .1 0z"),
      ("blue", "M32 32a9 9 0 1 0 .1 0z"),
      ("red", "M32 11q-14 -13 -14 -3t14 3q14 -13 14 -3t-14 3z"),
    ]
    :apology => [
      ("white", "M14 8h37v46h-37z"),
      ("tan", "M11 4h43q4 4 0 8h-43q-4 -4 0 -8zM11 52h43q4 4 0 8h-43q-4 -4 0 -8z"),
      ("line", "M21 19h23M21 25h23"),
      ("red", "M32 48q-14 -9 -8 -15q5 -4 8 2q4 -6 9 -2q5 6 -9 15z"),
    ]
    :breakfast => [
      ("blue", "M32 5a27 27 0 1 0 .1 0z"),
      ("tan", "M34 44v-16q-4 -9 10 -9t9 9v16z"),
      ("white", "M11 30q0 -14 13 -12t14 12q4 16 -11 17t-16 -17z"),
      ("gold", "M25 26a6 6 0 1 0 .1 0z"),
    ]
    :alarm => [
      ("gold", "M9 22q-2 -16 15 -13zM55 22q2 -16 -15 -13z"),
      ("red", "M32 13a21 21 0 1 0 .1 0z"),
      ("white", "M32 19a15 15 0 1 0 .1 0z"),
      ("line", "M32 23v11h8M19 52l-5 7M45 52l5 7M3 14l4 -7M61 14l-4 -7"),
    ]
    :fridge => [
      ("blue", "M4 57q4 -7 28 -6t28 6q-4 5 -28 4t-28 -4z"),
      ("white", "M15 54v-44q0 -6 6 -6h19q6 0 6 6v44zM15 22h31M21 11v6M21 28v10"),
      ("green", "M46 26q14 -4 11 5q7 8 -3 10q-3 6 -8 1z"),
      ("line", "M53 21q-3 -3 0 -6t0 -6"),
    ]
    :pipe => [
      (
        "gray",
        "M3 42h25l3 5l-4 3l2 5h-26zM61 42h-25l2 5l-3 3l2 5h24zM9 39h6v19h-6zM49 39h6v19h-6z",
      ),
      ("blue", "M31 41q-6 -18 -20 -14q0 -13 15 -4q-4 -18 6 -18t6 18q15 -9 15 4q-14 -4 -19 14z"),
      ("blue", "M12 8q-6 8 0 8t0 -8zM52 8q-6 8 0 8t0 -8z"),
    ]
    :sign => [
      ("line", "M4 6h56M14 6v11M50 6v9M54 31l1 -6"),
      ("gold", "M12 15l47 18l-9 24l-47 -18z"),
      ("line", "M16 24l-4 11M23 27l-4 11M14 30l7 2M50 38l-6 -3l-4 11l6 2M42 40l5 2"),
      ("white", "M17 50a5 5 0 1 0 .1 0z"),
    ]
    :souffle => [
      ("gold", "M11 35q-8 -16 5 -14q7 1 11 7q5 4 10 0q5 -7 12 -7q12 0 4 14z"),
      ("white", "M9 35h46l-4 22h-38zM19 41l1 11M28 41v11M36 41v11M45 41l-1 11"),
      ("gray", "M26 18q-7 -5 0 -8q3 -8 9 -2q9 0 5 8q-6 6 -14 2z"),
    ]
    :pink => [
      ("pink", "M22 8q10 9 20 0l18 11l-6 11l-8 -4v31h-28v-31l-8 4l-6 -11z"),
      ("red", "M28 24h10v15l4 5q1 8 -7 6l-7 -8zM28 29h10"),
    ]
    :doorbell => [
      ("brown", "M32 46a6 6 0 1 0 .1 0zM32 6a4 4 0 1 0 .1 0z"),
      ("gold", "M10 49q7 -6 7 -19q0 -17 15 -17t15 17q0 13 7 19z"),
      ("line", "M10 16q-6 8 -4 18M54 16q6 8 4 18M16 42h32"),
    ]
    :salt => [
      ("white", "M22 20l22 -16q13 4 16 19l-26 12z"),
      ("gray", "M22 19l13 16l-7 4q-13 -1 -12 -14z"),
      ("line", "M14 37v1M19 42v1M10 43v1M15 46v1M44 14q-8 2 -2 6t-3 6"),
      ("blue", "M3 51h32q-3 10 -16 10t-16 -10z"),
    ]
    :socks => [
      ("blue", "M10 6h15v29l7 9q2 12 -10 9l-12 -14z"),
      ("red", "M37 18h13v22l10 9q1 12 -10 9l-13 -12z"),
      ("white", "M10 6h15v7h-15zM10 21h15v6h-15zM37 18h13v6h-13z"),
    ]
    :mustache => [
      ("gray", "M12 53q0 -13 20 -13t20 13zM19 53h26v8h-26z"),
      ("white", "M32 4a16 19 0 1 0 .1 0zM24 18h4M36 18h4"),
      ("black", "M32 27q-5 -4 -10 1q-6 4 -11 -4q1 15 21 7q20 8 21 -7q-5 8 -11 4q-5 -5 -10 -1z"),
    ]
    :tuba => [
      ("gold", "M24 9q11 10 11 29q0 11 -8 11t-8 -9v-12h-7v13q0 19 17 19t18 -22q0 -20 12 -29z"),
      ("brown", "M24 9a17.5 5 0 0 0 35 0a17.5 5 0 0 0 -35 0z"),
      ("line", "M19 35h16M19 41h16M24 29v12M30 29v12M15 28q0 -8 -9 -7M5 18v6"),
    ]
    :pie => [
      ("gray", "M7 40h50l-6 13h-38z"),
      (
        "tan",
        "M4 40q4 -20 28 -20t28 20q-5 5 -9 0q-5 5 -10 0q-4 5 -9 0q-5 5 -9 0q-5 5 -10 0q-4 5 -9 0z",
      ),
      ("plum", "M33 24l3 18l16 -2z"),
      ("line", "M20 28l-3 5M27 28l-1 5M25 15q-4 -3 0 -6t0 -5M38 15q-4 -3 0 -6t0 -5"),
    ]
    :kippers => [
      ("tan", "M3 42q20 -23 44 -4l14 -10l-4 14l4 14l-14 -10q-24 19 -44 -4z"),
      ("line", "M10 38l4 4m0 -4l-4 4M19 33q5 9 0 18M28 37l3 5l-3 5M36 38l3 4l-3 4"),
      ("line", "M17 24q-5 -4 0 -8t0 -8M30 22q-5 -4 0 -8t0 -8M43 25q-5 -4 0 -8t0 -8"),
    ]
    :bloomers => [
      ("brown", "M7 4h4v57h-4z"),
      ("pink", "M17 9h32q13 16 8 30h-18l-5 -14l-3 14h-18q-4 -16 4 -30zM11 10h6M15 15h38"),
      ("white", "M13 39h18l2 7l-7 -2l-4 3l-4 -3l-6 2zM39 39h18l3 7l-7 -2l-4 3l-4 -3l-7 2z"),
    ]
    :rooster => [
      ("green", "M24 36q-22 6 -21 -8l8 2q-9 -10 -3 -17l7 7q-2 -10 5 -11z"),
      ("red", "M38 13q-4 -10 3 -7q4 -6 6 0q7 -1 3 8zM50 22q6 9 -2 9z"),
      ("gold", "M50 15l10 -2l-6 6l6 4l-10 0z"),
      ("white", "M15 30q16 6 20 -4q0 -15 9 -14t7 14q5 24 -17 24q-17 0 -19 -20z"),
      ("line", "M45 18v1M26 38q8 8 15 -1M30 50v10h-5M38 50v10h5"),
    ]
    :goat => [
      ("tan", "M23 18q0 -10 -9 -13q15 -3 16 12zM41 18q0 -10 9 -13q-15 -3 -16 12z"),
      ("gray", "M20 20q-14 -1 -17 9q12 3 18 -3zM44 20q14 -1 17 9q-12 3 -18 -3zM26 50l6 12l6 -12z"),
      ("white", "M19 22q13 -14 26 0l-4 25q-9 10 -18 0zM24 29h4M36 29h4M29 40l3 3l3 -3"),
      ("green", "M35 47q10 -11 22 1q-10 10 -22 -1z"),
    ]
    :beets => [
      ("white", "M5 8h54l-2 48q-13 5 -25 0t-25 0z"),
      (
        "plum",
        "M30 22q3 -12 7 0q14 -6 8 6q12 6 -2 9q3 18 -5 6q-5 -3 -6 5q-5 7 -6 -7q-16 4 -7 -7q-10 -13 11 -12z",
      ),
      ("plum", "M15 45a2 2 0 1 0 .1 0zM49 15a2 2 0 1 0 .1 0z"),
      ("tan", "M11 3h5v11h-5zM39 3h5v11h-5z"),
    ]
    :limerick => [
      ("brown", "M14 38l3 18h8l-2 -18z"),
      ("red", "M4 27l38 -17v44l-38 -15z"),
      ("white", "M42 10a6 22 0 1 0 .1 0z"),
      ("line", "M53 20l7 -6M54 32h8M53 44l7 6"),
    ]
    :fireworks => [
      (
        "gold",
        "M42 3l4 11l11 -5l-5 11l10 5l-11 3l3 11l-10 -7l-7 8l-1 -11l-12 -3l10 -6l-5 -11l10 4z",
      ),
      ("red", "M10 46l13 -16l9 8l-13 15z"),
      ("blue", "M20 27l17 -5l-2 18z"),
      ("line", "M14 50l-10 11M8 49l-5 2M17 56l-2 5"),
    ]
    :mice => [
      ("line", "M49 48q14 -2 10 -16t-7 -18"),
      ("gray", "M4 46q10 -20 28 -20t20 25h-38z"),
      ("pink", "M24 17a9 9 0 1 0 .1 0zM5 43a3 3 0 1 0 .1 0z"),
      ("line", "M16 40v1M20 51l-3 6h-4M42 51l-3 6h-4M10 49l-4 6"),
    ]
    :pigeons => [
      ("gold", "M12 15l-9 4l9 3z"),
      ("gray", "M11 18q0 -11 10 -11t10 14q10 10 30 14l-3 8l-10 -1q-8 9 -20 8q-22 -3 -17 -32z"),
      ("green", "M11 25q10 4 20 -3l4 4q-12 10 -24 6z"),
      ("blue", "M25 35q12 -7 25 3q-16 12 -25 -3z"),
      ("line", "M19 15v1M26 50v9h-5M35 50v9h-5"),
    ]
    :review => [
      ("white", "M8 7h48v50h-48z"),
      ("black", "M14 13h36v5h-36z"),
      ("gold", "M23 24l3 7l7 1l-5 5l1 7l-6 -4l-6 4l1 -7l-5 -5l7 -1z"),
      ("line", "M38 27h12M38 34h12M38 41h12M14 50h36"),
    ]
  }
}
