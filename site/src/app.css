.page { max-width: 1680px; margin: auto; padding: 0 14px 14px; color: var(--ink); background: none }
header { display: flex; flex-wrap: wrap; align-items: center; gap: 4px 8px; padding: 10px 0 }
h1 { margin-right: auto; font-size: 28px; font-weight: 700; font-style: italic }
.street { margin-right: 6px; font: 700 18px var(--serif) }

main {
  display: grid;
  grid-template: "middle" "west" "east" / minmax(0, 1fr);
  align-items: start;
  gap: 16px;
}

.middle { grid-area: middle; display: flex; flex-direction: column; gap: 8px; min-width: 0 }
.picture { overflow: hidden; border: 2px solid var(--ink); border-radius: 10px; background: var(--paper) }

@media (max-width: 679px) {
  h1 { flex: 1 0 60%; font-size: 22px }
  .street { margin: 0; flex: 0 0 30%; font-size: 15px; line-height: 1.1; text-align: right }
  header button { flex: 1 0 auto }
}

@media (min-width: 680px) {
  main { grid-template: "middle middle" "west east" / 1fr 1fr; max-width: 820px; margin: auto }
}

/* The scene is twice as wide as it's high, and is sized so that the controls under it stay in sight.
   --controls is the height of all the rest. On Peg Lane's first morning that's about 55px for the
   header, 35 for the weekdays, 135 for the cards, 235 for the desk and 35 between and below them.
   An almanac makes the weekdays about 75px higher. */
@media (min-width: 1180px) {
  main {
    grid-template: "west middle east" / minmax(300px, 1fr) minmax(0, max(600px, min(49vw, 200dvh - 2 * var(--controls)))) minmax(300px, 1fr);
    max-width: none;
    --controls: 495px;
  }

  main.avenue { --controls: 570px }
}

/* The rest is the whole layout of a round that's being acted out, which round_layout.tests checks.

   The desk stays at the foot of the window, over the cards if need be, and the scene is sized and
   scrolled to leave --commentary for it. The desk needs about 175px when both towers strike on a
   phone that's 360px wide, and the rest is to spare. A window under 300px high would leave less than
   110px for the scene, so there the page just scrolls. */
@media (min-height: 300px) {
  .acting { --commentary: 190px }
  .acting .scene { max-width: calc(2 * (100dvh - var(--commentary))); margin: auto; scroll-margin: 2px 0 calc(var(--commentary) - 2px) }
  .acting :global(.desk) { position: sticky; bottom: 0 }
}

/* Skip ahead goes by itself, and on the right a late press could land on Start over. */
.acting :global(.skip) { align-self: start }

/* A notice moves to the top, since the foot of the window is the commentary's. */
.acting ~ :global(#notices) { inset-block: 4px auto }
