.rainfall { stroke: #3e6ea5; stroke-width: 2.5 }
.gusts { stroke: white; stroke-width: 4.5 }

@media (prefers-reduced-motion: no-preference) {
  .rainfall path { animation: fall 0.7s infinite linear }
  .gusts path { animation: gust 1.8s infinite linear }
}

@keyframes fall { from { opacity: 0 } 30%, 70% { opacity: 1 } to { translate: -10px 36px; opacity: 0 } }
@keyframes gust { from { opacity: 0 } 20%, 80% { opacity: 1 } to { translate: 44px; opacity: 0 } }
