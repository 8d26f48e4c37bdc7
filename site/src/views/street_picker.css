.picker { width: min(880px, 94vw); max-width: none }
header { display: flex; align-items: center; justify-content: space-between; gap: 8px }
.streets { display: grid; grid-template-columns: repeat(auto-fill, minmax(min(230px, 45%), 1fr)); gap: 12px }
.postcard { display: flex; flex-direction: column; align-items: stretch; gap: 0; overflow: hidden; padding: 0 0 8px; border: 2px solid var(--ink); border-radius: 8px; background: white; text-align: center }
.postcard:hover, .postcard[aria-current="true"] { background: #fdf2c6 }
b { margin-top: 6px; font: 700 17px var(--serif) }
form { display: flex; flex-flow: row wrap; align-items: center; justify-content: center; gap: 8px; max-width: none }
input { width: 5em }

/* Six moving yards would be distracting, and slow to paint. */
.postcard :global(svg *) { animation: none !important }
