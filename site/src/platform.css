.platform { margin-top: 20px }
ul { display: flex; flex-wrap: wrap; gap: 10px; margin: 12px 0 0; padding: 0; list-style: none }

li {
  display: flex;
  gap: 10px;
  align-items: center;
  margin: 0;
  padding: 8px 8px 8px 14px;
  border: 1px dashed var(--input);
  border-radius: 12px;
  color: var(--dim);
}

b { color: var(--foreground); overflow-wrap: anywhere }
small { white-space: nowrap }
