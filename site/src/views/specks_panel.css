.panel { display: flex; flex: 1 0 16rem; flex-direction: column; min-height: 0 }

p { font-size: 0.8125rem }

.specks {
  min-height: 0;
  margin: 0 -0.375rem;
  padding: 0;
  overflow-y: auto;
  list-style: none;
}

li {
  display: flex;
  align-items: center;
  margin: 0;
  padding: 0.1875rem 0.375rem;
  border-radius: var(--radius);
}

li:hover { background: var(--muted) }

li .plain { display: flex; align-items: center; gap: 0.5rem }

.place { width: 5.75rem; font-variant-numeric: tabular-nums; white-space: nowrap }

.suggestions { display: flex; flex: 1; align-items: center; gap: 0.3125rem }

.suggestions button:hover { scale: 1.15 }

footer { display: flex; align-items: center; justify-content: space-between; font-size: 0.8125rem }

footer label { display: flex; align-items: center; gap: 0.5rem }

@media (max-width: 68rem) {
  .specks { max-height: 14rem }
}
