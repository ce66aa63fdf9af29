svg { display: block; width: 100%; background: linear-gradient(#252d63, #55538c) }

.stars { stroke: #fff; stroke-width: 1.6; stroke-linecap: round; opacity: 0.7 }
.rail { stroke: var(--night); stroke-width: 4 }
.wheel { fill: var(--night); stroke: #8f97c2; stroke-width: 2 }
.side { fill: var(--livery) }
.roof, .sill { fill: color-mix(in srgb, var(--livery) 50%, black) }
.lining { stroke: var(--gold); opacity: 0.6 }
.window { fill: color-mix(in srgb, var(--tone) 70%, white); filter: drop-shadow(0 0 7px var(--tone)) }
.next-window { fill: var(--tone); opacity: 0.4 }

.figure { fill: #1a1630 }
.arm { fill: none; stroke: #1a1630; stroke-width: 7; stroke-linecap: round }
.hand { fill: #f3efe6 }
.white-hair { fill: none; stroke: #8d8aa3; stroke-width: 4; stroke-linecap: round }
.spectacles { fill: none; stroke: #f3efe6 }
