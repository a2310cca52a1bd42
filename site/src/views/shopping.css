.shopping {
  display: grid;
  grid-template-columns: minmax(0, 1fr);
  gap: 1.5rem;
  max-width: 62rem;
  margin: auto;
  padding: 2rem 1rem;
}

header { display: flex; align-items: center; justify-content: space-between; gap: 1rem }

header button { flex: none }

h2 { margin: 0; font: 700 1.75rem/1.2 var(--font-heading); overflow-wrap: anywhere }

.summary {
  display: grid;
  grid-template-columns: repeat(auto-fit, minmax(16em, 1fr));
  gap: 0.75em;
  margin: 0;
}

/* The dashes are a line of running stitch. */
.summary div {
  display: block;
  padding: 1em 1.125em;
  border-radius: 0.5em;
  outline: calc(1.5 * var(--hairline)) dashed #a8323e70;
  outline-offset: -0.375em;
  background: light-dark(#f8f2e4, #302a26);
}

.summary :is(dt, dd) { margin: 0; color: var(--muted-foreground); font-size: 1em }

.summary dt + dd { color: var(--foreground); font-size: 1.125em; font-weight: 600 }

.method ol {
  display: grid;
  grid-template-columns: repeat(auto-fit, minmax(13rem, 1fr));
  gap: 1rem 1.5rem;
  margin: 0.5rem 0 0;
  padding: 0;
  list-style: none;
}

.method li { margin: 0 }

.method b { color: var(--foreground) }
