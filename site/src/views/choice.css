.rule b { font: 700 16px var(--serif) }
.ways { display: grid; grid-template-columns: repeat(auto-fit, minmax(min(250px, 100%), 1fr)); gap: 14px }
.way { display: flex; flex-direction: column; gap: 5px }
button { border: 1px solid var(--ink); background: var(--house-dark); color: white; font-weight: 700 }
button:enabled:hover { filter: brightness(1.2) }
.unknown { font: italic 15px/1.25 var(--serif); color: var(--faded); text-align: center }
