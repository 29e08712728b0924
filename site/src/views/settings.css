fieldset {
  display: grid;
  grid-template-columns: minmax(0, 1fr);
  gap: 0.6rem;
  min-width: 0;
  margin: 0;
  padding: 0;
  border: 0;
}

legend { margin-bottom: 0.5rem; padding: 0; font: 700 1.1rem var(--font-heading) }
select { width: 100%; min-width: 0 }

.spread { display: flex; align-items: center; justify-content: space-between; gap: 0.5rem; font-weight: 500 }
.spread > :not(select) { flex: none }
.cross { flex-wrap: wrap }
.beside { align-self: end; font-size: 0.75rem; line-height: 1.3 }

.styles { display: grid; grid-template-columns: repeat(3, 1fr); grid-auto-rows: 1fr; gap: 0.4rem }

.styles button {
  display: grid;
  place-items: center;
  align-content: start;
  gap: 0.15rem;
  padding: 0.4rem 0.1rem;
  border: 1px solid var(--border);
  border-radius: 0.5rem;
  font-size: 0.75rem;
  line-height: 1.15;
  text-align: center;
}

.styles button:hover { background: var(--muted) }

.styles button[aria-pressed="true"] {
  border-color: var(--primary);
  box-shadow: inset 0 0 0 1px var(--primary);
  background: color-mix(in srgb, var(--primary) 8%, var(--card));
  color: var(--primary-text);
}
