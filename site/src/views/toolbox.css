.buttons {
  display: grid;
  grid-template-columns: repeat(5, 1fr);
  gap: 0.125rem;
  padding: 0.1875rem;
  border-radius: var(--radius);
  background: var(--muted);
}

.buttons button { width: auto; min-width: 0 }

.buttons button[aria-pressed="true"] {
  background: var(--primary);
  color: var(--primary-foreground);
}

.stitch {
  width: 1.125rem;
  stroke: currentColor;
  stroke-width: 3.5;
  stroke-linecap: round;
}
