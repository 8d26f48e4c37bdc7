@import "stet/look";

@palette { color: #8a4b2d; gray: warm; buttons: ink }

:root {
  --ink: #33282b;
  --faded: #6d5f58;
  --paper: #fffaf0;
  --wall: #f1e6d0;
  --rule: #d9c9ab;
  --good: #25693c;
  --bad: #ad2e24;
  --serif: "Iowan Old Style", "Palatino Linotype", Palatino, Georgia, "Liberation Serif", serif;
  --font-size: 14px;
  --radius: 8px;
}

html, body { background: var(--wall); color: var(--ink); color-scheme: light }
h1, h2, h3, p, ol, ul { margin: 0 }
h1, h2, h3 { font-family: var(--serif); letter-spacing: 0 }
:where(button:not(.plain, .ghost, .primary, [role="tab"])) { border: 1px solid var(--ink); background: var(--paper) }
:where(button:not(.plain, .ghost, .primary, [role="tab"]):enabled:hover) { background: #fdf2c6 }

/* Anything that belongs to one tower takes its colors. */
.side-west { --house: var(--west) }
.side-east { --house: var(--east) }

.side-west, .side-east {
  --house-dark: color-mix(in oklab, var(--house) 58%, #21151a);
  --house-pale: color-mix(in oklab, var(--house) 18%, var(--paper));
}

/* Every drawing is flat color inside an ink line. */
.inked { stroke: var(--ink); stroke-width: 2; stroke-linecap: round; stroke-linejoin: round; fill: none }
.inked text { stroke: none; fill: var(--ink); font-family: var(--serif); font-weight: 700; text-anchor: middle }
.inked .white { fill: #fffdf7 }
.inked .black { fill: var(--ink) }
.inked .gray { fill: #b4bbc4 }
.inked .red { fill: #de5648 }
.inked .pink { fill: #f5a9b8 }
.inked .gold { fill: #f4c24c }
.inked .tan { fill: #e0ad72 }
.inked .brown { fill: #96623f }
.inked .green { fill: #7bb36a }
.inked .blue { fill: #7db4e0 }
.inked .plum { fill: #a03a72 }
.inked .house { fill: var(--house) }
.inked .house-dark { fill: var(--house-dark) }
.inked .fine { stroke-width: 1.3 }

/* A notice's text is pale, and its buttons are on paper like any other. */
#notices button { color: var(--ink) }

dialog { border: 2px solid var(--ink); background: var(--paper); color: var(--ink) }
dialog h2 { font-size: 24px; font-weight: 700 }
