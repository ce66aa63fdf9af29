.platform { margin-top: 20px }
h2 { margin: 0 }
p { margin: 4px 0 0 }
div + div { margin-top: 20px }
ul { display: flex; flex-wrap: wrap; gap: 10px; margin: 12px 0 0; padding: 0; list-style: none }

li {
  display: flex;
  gap: 10px;
  align-items: center;
  margin: 0;
  padding: 8px 8px 8px 14px;
  border: 1px dashed var(--input);
  border-radius: 12px;
  color: var(--dim);
}

li :global(b) { color: var(--foreground); overflow-wrap: anywhere }
small { white-space: nowrap }
.flaw { font-size: 13px }

@media (width < 700px) {
  li:has(.flaw) { flex-wrap: wrap }
  .flaw { flex-basis: 100%; order: 1 }
}
