.chart { flex: none; width: 100% }

.fine { stroke: #555; stroke-width: 0.3 }

.heavy { stroke: black; stroke-width: 0.9 }

.border { fill: none; stroke: black; stroke-width: 1.6 }

text { font-size: 7.5px }

p { margin: 0 }

/* There's room for 40 colors, in eight rows. */
.page-key {
  display: grid;
  grid-template-columns: repeat(5, auto);
  gap: 0.125em 0.5em;
  margin: 0;
  padding: 0;
  font-size: 0.85em;
}

li { display: flex; align-items: center; gap: 0.375em; margin: 0; padding: 0; white-space: nowrap }
