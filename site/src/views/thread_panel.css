.part-crosses { --part: #5f7f9c }
.part-backstitch { --part: #5d8f5a }
.part-hops { --part: #c9474f }
.part-tails { --part: #d9a23a }
.part-spare { --part: #b9b1a3 }

.bar {
  display: flex;
  gap: 2px;
  height: 0.5rem;
  overflow: hidden;
  border-radius: 0.25rem;
  background: var(--muted);
}

.bar span { background: var(--part); transition: flex-grow 0.2s; forced-color-adjust: none }

.breakdown {
  display: flex;
  justify-content: space-between;
  gap: 0.25rem;
  margin: 0;
  font-size: 0.8125rem;
  line-height: 1.3;
}

/* With backstitch, the parts are too many for one row. */
.breakdown:has(.part-backstitch) { display: grid; grid-template-columns: repeat(3, 1fr) }

.breakdown div { display: block }

dt { color: var(--muted-foreground) }

dt::before {
  content: "";
  display: inline-block;
  width: 0.5rem;
  height: 0.5rem;
  margin-right: 0.25rem;
  border-radius: 50%;
  background: var(--part);
  forced-color-adjust: none;
}

dd { margin: 0; font-variant-numeric: tabular-nums }

.reading { display: flex; justify-content: space-between }

.panel .fields { grid-template-columns: minmax(0, 1fr) auto minmax(0, 1fr) }
