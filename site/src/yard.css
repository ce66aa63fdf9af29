#yard { max-height: max(78vh, 20rem); overflow: auto; scrollbar-width: thin; outline-offset: -2px }
.extent { margin-inline: auto; overflow: clip }
svg { display: block; max-width: none }

.axis { position: sticky; top: 0; z-index: 2; background: var(--yard) }
.axis text { fill: var(--dim); font-size: 12px; text-anchor: middle }
.gridlines { stroke: #ffffff0d }
.rail { stroke: #394172 }
.sleepers { stroke: #272e5a; stroke-width: 2; stroke-dasharray: 3 6 }

.tracks { position: relative }
.nameplates { position: absolute; inset: 0 }

/* The first span pushes a name along to its train, and gives way if the name would be cut off. */
.track { display: flex; padding-right: 64px }
.nameplate { display: flex; flex: none; align-items: start; justify-content: start }

.nameplate > span {
  position: sticky;
  left: 8px;
  display: flex;
  gap: 6px;
  font-size: 13px;
  line-height: 19px;
  white-space: nowrap;
}

.nameplate b { max-width: min(40vw, 18rem); overflow: hidden; font-weight: 600; text-overflow: ellipsis }
.nameplate small { color: var(--dim); font-size: 12px; line-height: inherit }
