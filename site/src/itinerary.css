.itinerary { outline: none }
.back { margin-top: 16px }

ol {
  display: grid;
  grid-template-columns: repeat(auto-fill, minmax(min(17rem, 100%), 1fr));
  gap: 16px;
  margin: 0;
  padding: 0;
  list-style: none;
  outline: none;
}

.handshake {
  display: flex;
  flex-direction: column;
  margin: 0;
  overflow: hidden;
  border-radius: 14px;
  background: var(--yard);
  box-shadow: 0 0 0 1px var(--border);
  transition: box-shadow 0.3s;
}

.crossing { box-shadow: 0 0 0 1px var(--tone), 0 0 22px -4px var(--tone) }
.words { padding: 10px 16px; overflow-wrap: anywhere }
header { display: flex; align-items: center; justify-content: space-between }
h3 { margin: 0; color: var(--tone); font: 600 1.6rem var(--font-heading) }
header button { margin-right: -8px; color: var(--dim) }
p { margin: 2px 0 }
small { color: var(--dim) }
.proviso { display: block }
footer { margin-top: auto; padding: 0 16px 14px }

.year-picker { display: flex; gap: 2px; align-items: center; margin-inline: -10px }
.year-picker input { flex: 1; width: 0; height: 36px }
.year-picker button { flex: none; color: var(--dim); touch-action: manipulation }
