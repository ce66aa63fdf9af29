form { display: flex; flex-flow: row wrap; gap: 8px 14px; align-items: end; max-width: none }
.adding { padding: 14px 20px 12px; border-radius: 14px; background: var(--yard); box-shadow: 0 0 0 1px var(--border) }

.name { flex: 1 1 100% }
.adding .name { flex: 1 1 16rem; max-width: 26rem }
.year { flex: 0 0 5.2rem; min-width: 0 }
.year input { width: 100%; min-width: 0 }
.living { padding-bottom: 8px }
.advice { flex-basis: 100%; margin: 0; font-size: 13px; overflow-wrap: anywhere }
