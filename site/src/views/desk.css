.desk { display: flex; flex-direction: column; justify-content: center; gap: 6px; min-height: 150px; padding: 10px 14px; border: 2px solid var(--ink); border-radius: 10px; background: var(--paper); outline: none }
h2 { font-size: 20px; font-weight: 700; line-height: 1.2 }
.tale { font: 16px/1.3 var(--serif) }
footer { display: flex; flex-wrap: wrap; align-items: center; justify-content: space-between; gap: 6px }
.report { display: grid; grid-template-columns: repeat(auto-fit, minmax(min(250px, 100%), 1fr)); align-items: center; gap: 14px }
.skip { align-self: end }
.news { display: grid; justify-items: start; gap: 6px }
.ending { display: grid; justify-items: center; gap: 12px; max-width: 480px; margin: 22px auto; text-align: center }
.ending h2 { font-size: 28px }
