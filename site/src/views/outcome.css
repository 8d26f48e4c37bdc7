.outcome { display: grid; grid-template: repeat(4, auto) / auto 1fr 1fr; gap: 1px 3px; font-size: 13px; line-height: 1.35 }
.times, dl { grid-row: span 4; display: grid; grid-template: subgrid / 1fr; gap: 1px; margin: 0; padding: 3px 2px }
.times { color: var(--faded); font-size: 12px }
dl { border-radius: 5px; background: var(--house-pale); text-align: center }
dt, dd { margin: 0; font-size: inherit }
dt { font-weight: 700; color: var(--house-dark) }
.balance { font-weight: 700; color: var(--bad) }
.balance.settled { color: var(--good) }
.hope { grid-column: 2 / -1; font: italic 700 14px var(--serif); color: var(--good); text-align: center }
