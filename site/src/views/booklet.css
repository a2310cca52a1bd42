/* A sheet is measured in ems, so its font size scales all of it. On paper it's 186 by 250 mm. */
.sheet {
  contain: size;
  box-sizing: content-box;
  width: 58em;
  height: 78em;
  background: white;
  color: black;
  line-height: 1.3;
  forced-color-adjust: none;
}

/* A browser's minimum font size would enlarge the type, but not the sheet. So the contents are laid
   out much larger, where no type is that small, and then shrunk. */
.contents {
  --enlargement: 8;
  --hairline: calc(1px * var(--enlargement));

  display: flex;
  flex-direction: column;
  gap: 0.5em;
  width: calc(100% * var(--enlargement));
  height: calc(100% * var(--enlargement));
  font-size: calc(100% * var(--enlargement));
  scale: calc(1 / var(--enlargement));
  transform-origin: 0 0;
}

.contents > header {
  display: flex;
  gap: 2em;
  padding-bottom: 0.5em;
  border-bottom: var(--hairline) solid #999;
  white-space: nowrap;
}

.contents > header b { flex: 1; overflow: hidden; text-overflow: ellipsis }

/* The key has to fit 40 colors on one sheet, and the backstitch of six. */
.sheet :global(.floss-table) {
  margin: 0;
  padding: 0;
  overflow: visible;
  background: none;
  font-size: 1em;
}

.sheet :global(.floss-table :is(table, tr, th, td, th *)) {
  height: auto;
  min-height: 0;
  background: none;
  font-size: 1em;
  line-height: 1.3;
}

.sheet :global(.floss-table :is(th, td)) {
  padding: 0.1em 0.5em;
  border-bottom-width: var(--hairline);
  box-shadow: none;
}

.sheet :global(.floss-table th) { border-bottom: var(--hairline) solid var(--input) }

/* This stands in for the rows when nothing is stitched. */
.sheet :global(.table-message) { gap: 0.25em; padding: 4.5em 1em; font-size: 1em }

/* The message's icon has a fixed size, and not one in ems, so it doesn't grow with the contents. */
.sheet :global(.table-icon) { zoom: var(--enlargement) }

.sheet :global(.table-message strong) { max-width: 26em; font-size: 1.1em }

.sheet :global(.floss-table .swatch) { width: 1.4em; height: 1.4em }

.sheet :global(.floss-tables.short) { font-size: 1.2em }

.sheet :global(.floss-tables.short :is(th, td)) { padding-block: 0.55em }

.sheet :global(.floss-tables.long) { font-size: 0.8em }

@media screen {
  .printing { display: grid; grid-template: 100% / 16rem minmax(0, 1fr); height: 100% }

  .panel { gap: 1rem; overflow-y: auto; border-right: 1px solid var(--border) }

  .sheets {
    container-type: inline-size;
    display: flex;
    flex-wrap: wrap;
    justify-content: center;
    gap: 1.25rem;
    padding: 1.25rem;
    overflow-y: auto;
    background: var(--table);
  }

  .sheet { padding: 3.5em; box-shadow: 0 2px 10px #0003; font-size: min(1.53cqw, 12px) }

  @container (min-width: 58rem) {
    .sheet { font-size: min(0.75cqw, 12px) }
  }
}

@media screen and (max-width: 50rem) {
  .printing { display: block; height: auto }
}

@media print {
  .panel { display: none }

  .sheet { margin: auto; font-size: 3.2mm; break-inside: avoid; print-color-adjust: exact }

  .sheet + .sheet { break-before: page }
}
