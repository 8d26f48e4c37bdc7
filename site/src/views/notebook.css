.notebook { display: flex; flex-wrap: wrap; justify-content: space-between; gap: 4px 6px; padding: 8px 12px; border-bottom: 2px solid var(--ink); background: #fdf2c6 }
h3 { font: 700 12px/1.4 var(--font-sans) }
.fit { font-size: 12px; line-height: 1.4; color: var(--faded) }
.fit.complete { color: var(--good) }
.scales { flex: 100%; display: grid; grid-template-columns: 1fr 1fr; gap: 4px 14px }
.scale { display: grid; grid-template-columns: repeat(5, minmax(0, 32px)); gap: 1px 2px }
.label { grid-column: 1 / -1; display: flex; align-items: center; gap: 4px; font-size: 13px }
small { font-style: italic; color: var(--faded) }
button { display: grid; place-items: center; min-height: 0; aspect-ratio: 1; padding: 0; border: 1px dashed #9c8a5c; border-radius: 50%; font: 700 15px/1 var(--serif); color: var(--faded) }
button:enabled:hover { background: white }
button[aria-pressed="true"], button[aria-pressed="true"]:enabled:hover { border: 1px solid var(--ink); background: var(--house-dark); color: white; opacity: 1 }
.known button[aria-pressed="false"] { border-color: transparent }
