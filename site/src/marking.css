.never-met { margin-top: 20px; outline: none }
h2 { margin: 0 }
p { margin: 4px 0 0 }

form { display: flex; flex-flow: row wrap; gap: 10px; align-items: center; max-width: none; margin-top: 12px }
.relative { flex: 0 1 18rem; min-width: 0 }

ul { display: flex; flex-wrap: wrap; gap: 10px; margin: 12px 0 0; padding: 0; list-style: none }

li {
  display: flex;
  gap: 10px;
  align-items: center;
  justify-content: space-between;
  margin: 0;
  padding: 8px 8px 8px 14px;
  border: 1px solid var(--border);
  border-radius: 12px;
  background: var(--yard);
}

li b { overflow-wrap: anywhere }
button { flex: none }

@media (width < 700px) {
  .relative, li { flex-basis: 100% }
}
