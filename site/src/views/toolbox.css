.buttons {
  display: grid;
  grid-template-columns: repeat(5, 1fr);
  gap: 0.125rem;
  padding: 0.1875rem;
  border-radius: var(--radius);
  background: var(--muted);
}

.buttons.wide { grid-template-columns: repeat(2, 1fr) }

.buttons button {
  flex-direction: column;
  gap: 0.1875rem;
  width: auto;
  min-width: 0;
  height: 2.75rem;
  padding: 0;
  font-size: 0.6875rem;
  line-height: 1;
}

.buttons :global(svg) { width: 1.125rem; height: 1.125rem; color: inherit }

.buttons button[aria-pressed="true"] {
  background: var(--primary);
  color: var(--primary-foreground);
}

.stitch {
  stroke: currentColor;
  stroke-width: 3.5;
  stroke-linecap: round;
}
