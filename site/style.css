@import "stet/look";

@palette { color: #a8323e; gray: warm }

:root {
  --font-heading: "Iowan Old Style", "Palatino Linotype", Palatino, Georgia, serif;
  --font-size: 0.875rem;

  /* The surface that the cloth and the printed pages lie on. */
  --table: light-dark(#ddd5c8, #38332f);
}

.panel {
  display: grid;
  grid-template-columns: minmax(0, 1fr);
  align-content: start;
  gap: 0.625rem;
  padding: 0.875rem;
}

.panel + .panel { border-top: 1px dashed var(--border) }
