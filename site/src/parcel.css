.trail { fill: none; stroke: #fff3cf; stroke-width: 2; stroke-linecap: round; stroke-dasharray: 1 5 }
.aura { fill: var(--gold); opacity: 0.7; filter: blur(6px) }
.paper { fill: #f3d9a4; stroke: #5b3c17 }
.string { fill: none; stroke: #c22f3b; stroke-width: 1.8; stroke-linejoin: round }
