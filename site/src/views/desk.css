.desk { display: flex; flex-direction: column; justify-content: center; gap: 6px; min-height: 150px; padding: 10px 14px; border: 2px solid var(--ink); border-radius: 10px; background: var(--paper); outline: none }
h2 { font-size: 20px; font-weight: 700; line-height: 1.2 }
.tale { font: 16px/1.3 var(--serif) }
footer { display: flex; flex-wrap: wrap; align-items: center; justify-content: space-between; gap: 6px }
.morning { display: grid; grid-template-columns: repeat(auto-fit, minmax(min(250px, 100%), 1fr)); align-items: end; gap: 14px }
.report, .sweep { display: grid; gap: 5px }
footer .sweep { flex: 0 1 290px }
.ending { display: grid; justify-items: center; gap: 12px; max-width: 480px; margin: 22px auto; text-align: center }
.ending .row { justify-content: center }
.ending .report { justify-self: stretch }
.ending h2 { font-size: 28px }

@media (max-width: 679px) {
  footer .sweep { flex-grow: 1 }
}
