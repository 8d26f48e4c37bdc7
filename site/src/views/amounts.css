.amounts { display: inline-flex; flex-wrap: wrap; gap: 0 8px; justify-content: inherit }
.amount { display: inline-flex; align-items: center; gap: 3px; font-size: 12px; font-weight: 400; white-space: nowrap }
.concern { display: inline-flex; color: var(--ink) }
.concern :global(svg) { width: 1.1em; height: 1.1em; fill: var(--tint) }
.sleep { --tint: #c1b2f0 }
.food { --tint: #f08b7c }
.laundry { --tint: #9fd0f2 }
.pride { --tint: #f7cf62 }
