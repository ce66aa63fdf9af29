.ticket {
  --faded-ink: #6b5a3e;
  --foreground: #2a2114;
  --muted-foreground: var(--faded-ink);
  --popover: #fffaf0;
  --accent: #f0e1bd;
  --secondary: #f0e1bd;
  --border: #d8c8a2;
  --input: #96825a;

  display: grid;
  grid-template-columns: minmax(0, 8fr) minmax(0, 5fr);
  border-radius: 14px;
  background: #f7eeda;
  color: var(--foreground);
}

.choices { display: flex; flex-wrap: wrap; gap: 10px 16px; align-items: center; padding: 14px 20px }
.ticket-end, .age { display: grid; flex: 3 1 9rem; grid-template-columns: minmax(0, 1fr); gap: 4px }
.age { flex: 1 1 10.5rem }
.arrow { padding-top: 20px; color: var(--faded-ink) }

.field-name {
  color: var(--faded-ink);
  font-size: 11px;
  font-weight: 700;
  letter-spacing: 0.08em;
  text-transform: uppercase;
}

.ticket-end > :global(button) { height: 40px; background-color: var(--popover) }
.ticket-end :global(b) { font: 600 1.15rem var(--font-heading) }

.age-slider { display: flex; gap: 6px; align-items: center; height: 40px }
.age-slider b { min-width: 2ch; font: 600 1.5rem var(--font-heading) }
.age-slider input { width: 100%; min-width: 0 }

.stub { position: relative; align-content: center; padding: 12px 24px; border-left: 2px dashed #c9b88f; outline: none }
.stub h2 { color: #1f6157; font-size: 1.7rem; line-height: 1.2 }
.stub p { margin-top: 2px; overflow-wrap: anywhere }
.stub > :global(button) { margin-top: 8px; border: 1px solid var(--input); background-color: var(--popover) }
.stub .notice { margin-top: 6px; padding: 3px 10px; border-left: 3px solid #b9791a; border-radius: 4px; background: var(--accent); font-size: 14px }
.stuck h2 { color: #9c3b3f }

/* These are the notches where the stub would be torn off. */
.stub::before, .stub::after {
  content: "";
  position: absolute;
  left: -10px;
  width: 18px;
  height: 9px;
  background: var(--yard);
}

.stub::before { top: 0; border-radius: 0 0 9px 9px }
.stub::after { bottom: 0; border-radius: 9px 9px 0 0 }

@media (width < 900px) {
  .ticket { grid-template-columns: minmax(0, 1fr) }
  .stub { padding-inline: 20px; border-top: 2px dashed #c9b88f; border-left: 0 }
  .stub::before, .stub::after { display: none }
}

/* A phone gets a shorter ticket, so that there are trains on its first screen. */
@media (width < 500px) {
  .choices { gap: 4px 8px; padding: 12px 14px 4px }
  .ticket-end { flex-basis: 8rem }
  .ticket-end :global(b) { font-size: 1.05rem }
  .ticket-end.namesake { flex-basis: 100% }
  .ticket-end:not(.namesake) :global(b) { margin-right: auto }
  .ticket-end:not(.namesake) :global(b + small) { display: none }
  .age { flex-basis: 100%; grid-template-columns: auto minmax(0, 1fr); gap: 10px; align-items: center }
  .stub { padding: 8px 14px 12px }
  .stub h2 { font-size: 1.4rem }
}
