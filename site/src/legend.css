.legend { display: flex; flex-wrap: wrap; gap: 4px 18px; padding: 6px 20px 12px; color: var(--dim); font-size: 13px }
.legend span { overflow-wrap: anywhere }

i { display: inline-block; width: 6px; height: 11px; margin-right: 7px; vertical-align: -1px }
.unlit { background: var(--unlit); outline: 1px solid var(--input) }
.lit { background: var(--lit) }
.glowing { background: var(--gold); box-shadow: 0 0 8px 1px var(--gold) }

@media (width >= 900px) {
  .hint { margin-left: auto }
}
