.player { display: flex; flex: 1 1 30rem; flex-wrap: wrap; gap: 6px 16px; align-items: center; min-width: 0 }
button { width: 8.2rem }
.year { width: 4ch; color: var(--gold); font: 600 2rem/1 var(--font-heading); font-variant-numeric: lining-nums tabular-nums }
.commentary { flex: 1 1 16rem; min-width: 0; max-width: 30rem }
p { margin: 0; overflow: hidden; text-overflow: ellipsis; white-space: nowrap }
input { display: block; width: 100% }

/* Cutting this line short would lose the dates. It keeps room to wrap, so that the yard stays still. */
.namesakes { min-height: 2lh; align-content: center; white-space: normal; overflow-wrap: anywhere }
