.dossier {
  display: flex;
  flex-direction: column;
  overflow: hidden;
  border: 2px solid var(--ink);
  border-radius: 10px;
  background: var(--paper);
  box-shadow: 0 4px 0 var(--house-dark);
}

.side-west { grid-area: west }
.side-east { grid-area: east }
header { display: flex; align-items: baseline; justify-content: space-between; padding: 7px 12px; background: var(--house-dark); color: white }
h2 { font-size: 22px; font-weight: 700 }
.total { font: italic 18px var(--serif) }
.pages { flex: 1; min-height: 0; padding: 0; overflow-y: auto; scrollbar-width: thin }

@media (min-width: 1180px) {
  .dossier { position: sticky; top: 10px; height: calc(100dvh - 76px); min-height: 480px }
}

.dossier :global([role="tablist"]) { flex: none; margin: 0; padding: 0 12px }
