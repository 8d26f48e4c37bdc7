.hand { display: flex; justify-content: center; gap: 16px 5px; margin-top: 10px; border-top: 2px solid var(--ink) }

.deed {
  position: relative;
  flex: 0 1 104px;
  display: flex;
  flex-direction: column;
  align-items: center;
  gap: 1px;
  min-width: 0;
  padding: 8px 0 0;
  border: 1px solid var(--ink);
  border-radius: 2px 2px 7px 7px;
  background: var(--paper);
  text-align: center;
  white-space: normal;
  line-height: 1.15;
  transform-origin: top;
  transition: rotate 0.2s, box-shadow 0.2s;
}

/* This is the clothes peg. */
.deed::before { content: ""; position: absolute; top: -11px; width: 7px; height: 18px; border: 1px solid var(--ink); border-radius: 2px; background: #e0ad72 }
.deed:hover { rotate: 2deg }
.deed.repayment { background: #e6f1dc }
.deed.mishap { background: #fce3d9 }
.deed[aria-pressed="true"] { rotate: -2deg; z-index: 1; box-shadow: 0 0 0 2px var(--ink), 0 0 0 6px #f4c24c }
.deed :global(.prop) { flex: none; width: 44px; height: 44px }
.kind { font-size: 9.5px; font-weight: 700; text-transform: uppercase; color: var(--faded) }
b { flex: 1; align-content: center; padding: 0 2px; font: 700 13px/1 var(--serif) }
.about { align-self: stretch; display: grid; grid-template-columns: 1fr 1fr; gap: 2px 1px; justify-content: center }
.about :global(.amounts) { grid-column: span 2; flex-direction: column; align-items: center; min-height: 29px }
.about :global(.amount) { gap: 2px; font-size: 11px }
.worth { padding: 2px 0; background: var(--house-dark); color: white; font: 700 16px/1.1 var(--serif) }
.worth.side-west { border-bottom-left-radius: 6px }
.worth.side-east { border-bottom-right-radius: 6px }

@media (max-width: 679px) {
  .hand { flex-wrap: wrap }
  .deed { flex-basis: calc(25% - 4px) }
}
