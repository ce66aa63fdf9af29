#yard { max-height: max(78vh, 20rem); overflow: auto; scrollbar-width: thin; outline-offset: -2px }
.extent { margin-inline: auto; overflow: clip }
svg { display: block; max-width: none }

.axis { position: sticky; top: 0; z-index: 2; background: var(--yard) }
.axis text { fill: var(--dim); font-size: 12px; text-anchor: middle }
.gridlines { stroke: #ffffff0d }
.rail { stroke: #394172 }
.sleepers { stroke: #272e5a; stroke-width: 2; stroke-dasharray: 3 6 }

.tracks { position: relative }
.nameplates { position: absolute; inset: 0 }
