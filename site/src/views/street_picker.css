.picker { width: min(880px, 94vw); max-width: none }
header { display: flex; flex-wrap: nowrap; align-items: center; justify-content: space-between; gap: 8px }
header button { flex: none }
.streets { display: grid; grid-template-columns: repeat(auto-fill, minmax(min(230px, 45%), 1fr)); gap: 12px }
.postcard { display: flex; flex-direction: column; align-items: stretch; justify-content: start; gap: 0; overflow: hidden; padding: 0 0 8px; border: 2px solid var(--ink); border-radius: 8px; background: white; text-align: center }
.postcard:hover, .postcard[aria-current="true"] { background: #fdf2c6 }
.postcard b { margin-top: 6px }
b, .tally { font: 700 17px var(--serif) }
.tally { margin-bottom: 8px; text-align: center }
form { display: flex; flex-flow: row wrap; align-items: center; justify-content: center; gap: 8px; max-width: none }
input { width: 5em }

h3 { margin-top: 8px; padding-top: 14px; border-top: 2px solid var(--rule); font-size: 20px; font-weight: 700; text-align: center }
.avenues { display: grid; gap: 8px }
.avenues p { font: 700 17px var(--serif); text-align: center }
.avenues div { display: grid; grid-template-columns: repeat(auto-fill, minmax(min(190px, 45%), 1fr)); gap: 12px }
.avenues b { padding: 0 4px; font-size: 15px }

.tiles { margin-top: 10px; display: grid; grid-template-columns: repeat(auto-fill, minmax(3.5rem, 1fr)); gap: 6px }
.tile { display: flex; flex-direction: column; align-items: center; justify-content: center; gap: 0; min-height: 3rem; padding: 0; border: 1px solid var(--ink); border-radius: 6px; line-height: 1.2; white-space: nowrap }
.tile small { font-size: 0.6875rem; color: inherit }
.tile:hover { filter: brightness(0.94) }
.feuding { border-color: var(--rule); background: white; color: var(--faded) }
.settled { background: #d5ebcc }
.starred { background: #f4c24c }
.tile[aria-current="true"] { border: 2px solid var(--ink); box-shadow: 0 0 0 3px var(--ink); color: var(--ink) }

@media (max-width: 679px) {
  .picker { padding: 16px 12px }
  .tally, .avenues p { font-size: 15px }
}

/* So many moving yards would be distracting, and slow to paint. */
.postcard :global(svg *) { animation: none !important }
