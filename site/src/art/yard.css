.yard {
  --sky: #c3e2ea;
  --skyline: #a6cbd8;
  --garden-wall: #dcc3a0;
  --paving: #bfae94;
  --pane: #e4f1f2;
  display: block;
  width: 100%;
}

.wet { --sky: #b3c0cc; --skyline: #97a7b8; --paving: #a39a8c }
.blown-east { --lean: 32deg }
.blown-west { --lean: -32deg }
.night { --sky: #44508c; --skyline: #343e72; --garden-wall: #5d5670; --paving: #4a455c; --pane: #ffe08a }
.sunset { --sky: #fbc9a0; --skyline: #e8a494; --garden-wall: #d9a888; --paving: #b8937e; --pane: #ffe08a }
.sky { fill: var(--sky) }
.skyline { fill: var(--skyline) }
.garden-wall { fill: var(--garden-wall) }
.paving { fill: var(--paving) }
.stars, .moon, .wet .sun, .wet .clouds, .night .sun, .night .clouds, .night .caretaker { opacity: 0 }
.night .stars, .night .moon { opacity: 1 }
.sunset .sun { translate: -70px 215px; fill: #f58a4b }
.garment { transform: skewX(var(--lean, 0deg)) }
.caretaker { translate: 372px 384px; transition: translate 1.15s ease-in-out, opacity 0.4s }
.caretaker.to-west { translate: 252px 384px }
.caretaker.to-east { translate: 535px 384px }
.sky, .skyline, .garden-wall, .paving, .stars, .moon, .sun, .clouds { transition: fill 0.7s, opacity 0.7s }

@media (prefers-reduced-motion: no-preference) {
  .garment { animation: flap 2s infinite alternate ease-in-out }
  .clouds { animation: drift 24s infinite alternate ease-in-out }
}

@media (prefers-reduced-motion: reduce) {
  .caretaker { transition: none }
}

@keyframes flap { from { transform: skewX(calc(var(--lean, 0deg) - 7deg)) } to { transform: skewX(calc(var(--lean, 0deg) + 7deg)) } }
@keyframes drift { to { translate: 60px } }
