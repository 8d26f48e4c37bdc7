.week { display: flex; flex-wrap: wrap; align-items: center; justify-content: center; gap: 2px 8px; padding: 3px 6px; border-top: 2px solid var(--ink); --gap: 0 }
ol { flex: 1 0 auto; display: flex; gap: 1px; padding: 0; list-style: none; font: 700 14px/1 var(--serif) }
li { flex: 1; margin: 0; padding: 5px; border-radius: 5px; text-align: center }
.spent { color: var(--faded); font-weight: 400 }
.spent .day { text-decoration: line-through 2px var(--bad) }
[aria-current="true"] { background: var(--ink); color: var(--paper) }

.almanac { flex-basis: 100%; border-bottom: 1px solid var(--rule); padding-bottom: 3px }
.almanac li { min-width: 0; padding: 5px 2px }
.outlook { display: grid; gap: 2px; margin-top: 3px; font: 400 12px/1.1 var(--font-sans) }
.outlook :global(svg) { display: inline; width: 13px; height: 13px; margin-right: 3px; vertical-align: -2px }
.notable { font-weight: 700 }

/* Seven columns are too narrow for a tower's name, so each day gets a row. */
@media (max-width: 679px) {
  .almanac { flex-direction: column; gap: 0 }
  .almanac li { display: grid; grid-template-columns: 2.6em 1fr; align-items: baseline; padding: 3px 5px; text-align: left }
  .outlook { display: flex; flex-wrap: wrap; gap: 2px 10px; margin: 0 }
}
