.help { width: min(620px, 94vw); max-width: none }
header { display: flex; align-items: center; justify-content: space-between }
.tip { display: grid; grid-template-columns: 52px 1fr; align-items: center; gap: 14px; font: 17px/1.3 var(--serif) }
h3 { padding: 12px 0 8px; border-top: 2px solid var(--rule); font-size: 20px; font-weight: 700 }
