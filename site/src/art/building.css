.bricks { stroke: var(--house-dark); opacity: 0.5 }
.pane { fill: var(--pane); transition: fill 0.7s }
.deserted { --pane: #2c2f4d }
.door-sign { font-size: 21px }
.name { font-size: 16px; letter-spacing: 1.5px; text-transform: uppercase }
.plea { font-size: 17px; font-style: italic }
.bedsheet .sum { font-size: 64px; fill: var(--bad); transform-origin: 0 70px }
.bedsheet.settled .sum { fill: var(--good) }

@media (prefers-reduced-motion: no-preference) {
  .sum { animation: repaint 0.45s ease-out }
  .figure.furious { animation: fume 0.3s infinite alternate ease-in-out }
  .figure.joyful { animation: dance 0.6s infinite alternate ease-in-out }
}

@keyframes repaint { from { scale: 1.6; opacity: 0 } }
@keyframes fume { from { rotate: -2deg } to { rotate: 2deg } }
@keyframes dance { from { rotate: -9deg } to { rotate: 9deg } }
