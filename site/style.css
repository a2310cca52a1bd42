@import "stet/look";

@palette { color: #a8323e; gray: warm }

:root {
  --font-heading: "Iowan Old Style", "Palatino Linotype", Palatino, Georgia, serif;
  --font-size: 0.875rem;

  /* The surface that the cloth and the printed pages lie on. */
  --table: light-dark(#ddd5c8, #38332f);

  /* Whatever can be on a printed sheet measures in this or in ems, since that's drawn to scale. */
  --hairline: 1px;
}

.panel {
  display: grid;
  grid-template-columns: minmax(0, 1fr);
  align-content: start;
  gap: 0.625rem;
  padding: 0.875rem;
}

.panel + .panel { border-top: 1px dashed var(--border) }

.panel > header { display: flex; align-items: center; justify-content: space-between }

.panel > h2, .panel > header h2 { margin: 0; font-size: 1.0625rem }

.panel p { margin: 0; line-height: 1.35 }

.swatch {
  flex: none;
  width: 1.625em;
  height: 1.625em;
  border-radius: 0.25em;
  outline: var(--hairline) solid #8885;
  outline-offset: calc(-1 * var(--hairline));
}

.dab {
  flex: none;
  width: 1.125em;
  height: 1.125em;
  border-radius: 0.25em;
  box-shadow: inset 0 0 0 var(--hairline) #8885;
  print-color-adjust: exact;
  forced-color-adjust: none;
}

.symbol {
  fill: none;
  stroke: currentColor;
  stroke-linecap: round;
  stroke-linejoin: round;
}

.symbol.solid { fill: currentColor; stroke: none }

.line { fill: none; stroke: currentColor; stroke-linecap: round; stroke-linejoin: round }

.line-swatch { flex: none; width: 3.52em; height: 0.8em }

.fields { display: grid; grid-template-columns: repeat(2, minmax(0, 1fr)); gap: 0.625rem }

.fields :is(input, select) { width: 100%; min-width: 0 }

.panel label { gap: 0.1875rem }

/* In their usual corner, toasts would cover the lone stitches. */
.toasts { --toasts-inset: auto auto 4rem 1rem }

@media print {
  /* The look would print an open dialog in place of the page. */
  dialog { display: none }

  /* The room that's kept for a notice would spill onto a blank sheet. */
  body { padding: 0 }
}

@page { size: portrait; margin: 12mm }
