.chronicle { list-style: none; padding: 0 }

.entry {
  display: grid;
  grid-template-columns: 84px 1fr auto;
  align-content: start;
  gap: 1px 9px;
  padding: 9px 12px;
  border-bottom: 1px solid var(--rule);
  line-height: 1.2;
}

.frame { grid-row: span 3; align-self: start; display: grid; border: 1px solid var(--ink); background: var(--house-pale); rotate: -1.5deg }
.entry:nth-child(even) .frame { rotate: 1.5deg }
h3 { font-size: 15px; font-weight: 700; line-height: 1.2 }
.date { color: var(--house-dark); font-weight: 400 }
.points { font: 700 18px/1 var(--serif); color: var(--good) }
.grievance .points { color: var(--bad) }
.telling, .facts { grid-column: span 2 }
.telling { font: italic 14px/1.15 var(--serif); color: var(--faded) }
.facts { display: flex; flex-wrap: wrap; align-items: center; gap: 2px 6px; margin-top: 3px }
.check { margin-left: auto; font-size: 12px; color: var(--good) }
.check.wrong { font-weight: 700; color: var(--bad) }
.stamp { width: fit-content; margin: 18px auto 12px; padding: 4px 14px; border: 5px double; border-radius: 6px; color: var(--good); font: 700 22px var(--serif); text-transform: uppercase; rotate: -4deg }

@media (prefers-reduced-motion: no-preference) {
  .entry { animation: wet-ink 1.5s ease-out }
  .stamp { animation: stamp 0.3s 0.4s ease-in both }
}

@keyframes stamp { from { scale: 1.25; opacity: 0 } }
@keyframes wet-ink { from { background: #fbe7a6 } }
