ul { margin: 0 -0.375rem; padding: 0; list-style: none }

li {
  display: flex;
  align-items: center;
  margin: 0;
  border-radius: var(--radius);
}

li:hover { background: var(--muted) }

li:has([aria-pressed="true"]) {
  background: var(--muted);
  box-shadow: inset 0 0 0 1.5px var(--primary-text);
}

.choice {
  display: flex;
  flex: 1;
  align-items: center;
  gap: 0.5rem;
  min-width: 0;
  padding: 0.375rem 0 0.375rem 0.375rem;
  background: none;
}

.name { flex: 1; font-size: 0.8125rem; line-height: 1.15; text-align: start }

.backstitches { display: flex; align-items: center; gap: 0.375em }
