.slide { display: flex; flex: 0 1 24rem; gap: 10px; align-items: center; margin-left: auto }
.slide input { flex: 1; width: 0 }
.slide button[aria-pressed="true"] { border-color: var(--gold); color: var(--gold) }

.comparison {
  display: flex;
  flex-wrap: wrap;
  gap: 4px 16px;
  align-items: center;
  padding: 8px 20px;
  background: var(--muted);
}

.comparison b { width: 10.6rem; font: 600 1.15rem var(--font-heading); white-space: nowrap }
.comparison input { flex: 1 1 8rem; width: 0; max-width: 26rem }
.comparison p { margin: 0; color: var(--dim) }

.age-line { stroke: var(--foreground); stroke-dasharray: 2 4; opacity: 0.6 }
.tag rect { fill: #f7eeda }
.tag text { fill: #2a2114; font-size: 11.5px; font-weight: 700; text-anchor: middle }

@media (prefers-reduced-motion: no-preference) {
  .comparison { overflow: hidden; animation: unfold 0.5s ease-out }
}

@keyframes unfold {
  from { max-height: 0; padding-block: 0; opacity: 0 }
  to { max-height: 6rem }
}
