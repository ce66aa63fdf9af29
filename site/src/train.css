.body { fill: var(--livery) }
.cab { fill: var(--night) }
.coupling { stroke: #59618c; stroke-width: 2 }
.driver { fill: var(--night); stroke: #8f97c2; stroke-width: 1.2 }
.wheels { stroke: #737ba8; stroke-width: 5; stroke-linecap: round; vector-effect: non-scaling-stroke }

.windows { fill: none; stroke-width: 0.48 }
.unlit { stroke: var(--unlit) }
.lit { stroke: var(--lit) }
.glowing { stroke: color-mix(in srgb, var(--tone) 70%, white); stroke-width: 0.62 }
.halo { fill: var(--tone); opacity: 0.5; filter: blur(5px) }

/* While some trains glow, the others fade into the night. */
:global(svg:has(.halo)) .bystander { opacity: 0.45 }

.headlight { fill: var(--gold); opacity: 0.45; mask: linear-gradient(to right, #000, transparent) }
.steam { fill: #dfe3ff; opacity: 0.4 }

@media (prefers-reduced-motion: no-preference) {
  .steam { animation: drift 2.4s linear infinite; transform-box: fill-box; transform-origin: center }
  .puff-1 { animation-delay: -0.8s }
  .puff-2 { animation-delay: -1.6s }
}

@keyframes drift {
  from { opacity: 0.7; transform: scale(0.5) }
  to { opacity: 0; transform: translate(-16px, -9px) scale(1.6) }
}
