.part-0 { --part: #5f7f9c }
.part-1 { --part: #5d8f5a }
.part-2 { --part: #c9474f }
.part-3 { --part: #d9a23a }
.part-4 { --part: #b9b1a3 }

.bar {
  display: flex;
  gap: 2px;
  height: 0.5rem;
  overflow: hidden;
  border-radius: 0.25rem;
  background: var(--muted);
}

.bar span { background: var(--part); transition: flex-grow 0.2s; forced-color-adjust: none }

.breakdown {
  display: flex;
  justify-content: space-between;
  gap: 0.25rem;
  margin: 0;
  font-size: 0.8125rem;
  line-height: 1.3;
}

/* With backstitch, the parts are too many for one row. */
.breakdown:has(.part-1) { display: grid; grid-template-columns: repeat(3, 1fr) }

.breakdown div { display: block }

dt { color: var(--muted-foreground) }

dt::before {
  content: "";
  display: inline-block;
  width: 0.5rem;
  height: 0.5rem;
  margin-right: 0.25rem;
  border-radius: 50%;
  background: var(--part);
  forced-color-adjust: none;
}

dd { margin: 0; font-variant-numeric: tabular-nums }

.reading { display: flex; justify-content: space-between }

.panel .fields { grid-template-columns: minmax(0, 1fr) auto minmax(0, 1fr) }
