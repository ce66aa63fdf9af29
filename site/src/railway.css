.railway { overflow: clip; border-radius: 14px; background: var(--yard); box-shadow: 0 0 0 1px var(--border) }

.controls {
  display: flex;
  flex-wrap: wrap;
  gap: 12px 32px;
  align-items: center;
  padding: 10px 20px;
  border-bottom: 1px solid var(--border);
}

@media (width < 700px) {
  .railway { margin-inline: -16px; border-radius: 0 }
}
