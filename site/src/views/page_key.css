p { margin: 0 }

/* There's room for 40 colors, in eight rows. */
.page-key, .line-key {
  display: grid;
  grid-template-columns: repeat(5, auto);
  gap: 0.125em 0.5em;
  margin: 0;
  padding: 0;
  font-size: 0.85em;
}

/* Smaller swatches leave room for six line styles, in two rows. */
.compact :global(.swatch) { width: 1.3em; height: 1.3em }

.line-key { grid-template-columns: repeat(3, 1fr) }

li { display: flex; align-items: center; gap: 0.375em; margin: 0; padding: 0; white-space: nowrap }
