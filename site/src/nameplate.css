/* The first span pushes a name along to its train, and gives way if the name would be cut off. */
.track { display: flex; padding-right: 64px }
.nameplate { display: flex; flex: none; align-items: start; justify-content: start; padding: 0; background: none }

.nameplate > span {
  position: sticky;
  left: 8px;
  display: flex;
  gap: 6px;
  font-size: 13px;
  line-height: 19px;
  white-space: nowrap;
}

/* The dotted line passes behind this. It's no taller than the letters, so that the parcel shows round it. */
.nameplate > span::before {
  content: "";
  position: absolute;
  inset: 3px -4px 2px;
  z-index: -1;
  border-radius: 5px;
  background: var(--yard);
}

.nameplate :global(b) { max-width: min(40vw, 18rem); overflow: hidden; font-weight: 600; text-overflow: ellipsis }
.nameplate small { color: var(--dim); font-size: 12px; line-height: inherit }
.nameplate em { color: var(--gold); font-size: 12px; font-style: normal }
.nameplate:hover :global(b), .nameplate[aria-pressed="true"] :global(b) { color: var(--gold) }
