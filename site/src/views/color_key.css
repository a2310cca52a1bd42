ul { margin: 0 -0.375rem; padding: 0; list-style: none }

li {
  display: flex;
  align-items: center;
  margin: 0;
  border-radius: var(--radius);
}

li:hover { background: var(--muted) }

li:has([aria-pressed="true"]) {
  background: var(--muted);
  box-shadow: inset 0 0 0 1.5px var(--primary-text);
}

.choice {
  display: grid;
  grid-template:
    "swatch name number" 1fr
    "swatch backstitches backstitches" auto / auto minmax(0, 1fr) auto;
  flex: 1;
  align-items: center;
  gap: 0 0.5rem;
  min-width: 0;
  padding: 0.375rem 0 0.375rem 0.375rem;
  background: none;
}

.choice :global(.swatch) { grid-area: swatch }

.name { grid-area: name; font-size: 0.8125rem; line-height: 1.15; text-align: start }

.number { grid-area: number }

/* If there's no room beside the line style, the count goes under it whole. */
.backstitches {
  grid-area: backstitches;
  display: flex;
  flex-wrap: wrap;
  align-items: center;
  gap: 0 0.375em;
  line-height: 1.15;
  white-space: nowrap;
}

/* A high-contrast theme takes away the row's tint and its ring, so it's marked in the theme's way. */
@media (forced-colors: active) {
  .choice[aria-pressed="true"] { background: Highlight; color: HighlightText }

  .choice[aria-pressed="true"] .muted { color: inherit }
}
