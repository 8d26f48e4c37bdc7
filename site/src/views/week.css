.week { display: flex; flex-wrap: wrap; align-items: center; justify-content: center; gap: 2px 8px; padding: 3px 6px; border-top: 2px solid var(--ink); --gap: 0 }
ol { flex: 1 0 auto; display: flex; gap: 1px; padding: 0; list-style: none; font: 700 14px/1 var(--serif) }
li { flex: 1; margin: 0; padding: 5px; border-radius: 5px; text-align: center }
.spent { color: var(--faded); font-weight: 400; text-decoration: line-through 2px var(--bad) }
[aria-current="true"] { background: var(--ink); color: var(--paper) }
