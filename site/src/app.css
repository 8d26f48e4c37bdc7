.page { max-width: 1680px; margin: auto; padding: 0 14px 14px; color: var(--ink); background: none }
header { display: flex; flex-wrap: wrap; align-items: center; gap: 4px 8px; padding: 10px 0 }
h1 { margin-right: auto; font-size: 28px; font-weight: 700; font-style: italic }
.street { margin-right: 6px; font: 700 18px var(--serif) }

main {
  display: grid;
  grid-template: "middle" "west" "east" / minmax(0, 1fr);
  align-items: start;
  gap: 16px;
}

.middle { grid-area: middle; display: flex; flex-direction: column; gap: 8px; min-width: 0 }
.picture { overflow: hidden; border: 2px solid var(--ink); border-radius: 10px; background: var(--paper) }

/* While a round is acted out, the desk stays in the window, over the cards if need be. The scene,
   which is twice as wide as it's high, is sized and scrolled to leave room for it. */
@media (min-height: 300px) {
  .acting { --commentary: 190px }
  .acting .scene { max-width: calc(2 * (100dvh - var(--commentary))); margin: auto; scroll-margin: 2px 0 calc(var(--commentary) - 2px) }
  .acting :global(.desk) { position: sticky; bottom: 0 }
}

@media (max-width: 679px) {
  h1 { flex: 1 0 60%; font-size: 22px }
  .street { margin: 0; flex: 0 0 30%; font-size: 15px; line-height: 1.1; text-align: right }
  header button { flex: 1 0 auto }
}

@media (min-width: 680px) {
  main { grid-template: "middle middle" "west east" / 1fr 1fr; max-width: 820px; margin: auto }
}

/* The picture's width follows the window's height, so that the controls under it stay in sight. */
@media (min-width: 1180px) {
  main {
    grid-template: "west middle east" / minmax(300px, 1fr) minmax(0, max(600px, min(49vw, 200dvh - 2 * var(--controls)))) minmax(300px, 1fr);
    max-width: none;
    --controls: 495px;
  }

  main.avenue { --controls: 570px }
}
