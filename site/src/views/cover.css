h2 {
  margin: 0.5em 0 0.25em;
  font: 700 2.75em/1.1 var(--font-heading);
  text-align: center;
  overflow-wrap: anywhere;
}

.finished {
  flex: 1 1 0;
  width: 100%;
  min-height: 0;
  margin-bottom: 1em;
  stroke-width: 3.8;
  stroke-linecap: round;
}

.edging { stroke-width: 3; opacity: 0.45 }

.backstitch { stroke-width: 2 }

.guides { display: grid; grid-template-columns: 2fr 1fr; gap: 2em; margin-top: 1em }

h3 { margin: 0 0 0.5em; font-size: 1.125em }

ul { display: grid; gap: 0.375em; margin: 0; padding: 0 }

li { display: flex; align-items: center; gap: 0.625em; margin: 0; padding: 0 }

.styles { flex-wrap: wrap; row-gap: 0.125em }

.styles :global(.line-swatch) { width: 2.64em; vertical-align: middle }

.sample { width: 1.5em; height: 1.5em; border: var(--hairline) solid #777 }

.page-map { width: 100%; height: 11em }

.tile { fill: none; stroke: #555; stroke-width: var(--hairline); vector-effect: non-scaling-stroke }

text { font-size: 150px; text-anchor: middle; dominant-baseline: central }
