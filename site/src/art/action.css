/* The durations here are a little shorter than the beats in game.stet. */
.at-west { --from: 525px; --to: 275px; --arc: -110px; --spin: -360deg }
.at-east { --from: 275px; --to: 525px; --arc: 30px; --spin: 360deg }
.basket { translate: 400px 188px }
.smuggled { translate: var(--to) 290px }
.missile { translate: calc((var(--from) + 400px) / 2) 250px }
.impact { translate: var(--to) 250px }
.noise { font-size: 22px; font-style: italic }

@media (prefers-reduced-motion: no-preference) {
  .basket { animation: haul 1.15s ease-in-out both }
  .smuggled { animation: smuggle 1.15s ease-in-out both }
  .missile { animation: cross 1s 0.35s linear both }
  .lob { animation: lob 1s 0.35s both }
  .impact { animation: land 0.3s cubic-bezier(0.3, 1.8, 0.6, 1) }
}

@keyframes haul {
  from { translate: var(--from) 188px }
  30% { rotate: 7deg }
  70% { rotate: -7deg }
  to { translate: var(--to) 188px }
}

@keyframes smuggle { from { translate: 372px 290px; scale: 0.3 } }
@keyframes cross { from { translate: var(--from) 250px } to { translate: var(--to) 250px } }
@keyframes land { from { scale: 0.4 } }

@keyframes lob {
  from { animation-timing-function: ease-out }
  50% { translate: 0 var(--arc); animation-timing-function: ease-in }
  to { rotate: var(--spin) }
}
