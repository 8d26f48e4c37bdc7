.yard {
  --sky: #c3e2ea;
  --skyline: #a6cbd8;
  --garden-wall: #dcc3a0;
  --paving: #bfae94;
  --pane: #e4f1f2;
  display: block;
  width: 100%;
}

.sky { fill: var(--sky) }
.skyline { fill: var(--skyline) }
.garden-wall { fill: var(--garden-wall) }
.paving { fill: var(--paving) }
.stars, .moon { opacity: 0 }
.sky, .skyline, .garden-wall, .paving, .stars, .moon, .sun, .clouds { transition: fill 0.7s, opacity 0.7s }

@media (prefers-reduced-motion: no-preference) {
  .garment { animation: flap 2s infinite alternate ease-in-out }
  .clouds { animation: drift 24s infinite alternate ease-in-out }
}

@keyframes flap { from { transform: skewX(-7deg) } to { transform: skewX(7deg) } }
@keyframes drift { to { translate: 60px } }
