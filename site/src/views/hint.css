.hint { display: grid; justify-items: center; gap: 14px; text-align: center }
.secret { font: italic 19px/1.3 var(--serif) }
.row { justify-content: center }
