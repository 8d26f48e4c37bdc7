.how { padding: 10px 12px; font: italic 15px/1.25 var(--serif); color: var(--faded) }
ul { padding: 0; list-style: none }
li { display: grid; grid-template-columns: 56px 1fr; align-items: center; gap: 12px; margin: 0; padding: 8px 12px; border-top: 1px solid var(--rule); line-height: 1.25 }
h3 { font-size: 16px; font-weight: 700 }
.effect { font-size: 13px }
.picked { font: italic 15px/1.25 var(--serif); color: var(--house-dark) }
.spent { color: var(--faded) }
.spent :global(.prop) { opacity: 0.4; filter: grayscale(1) }
s { text-decoration: line-through 2px var(--bad) }
small { font: italic 13px var(--serif); color: var(--bad) }
