.picture {
  display: grid;
  place-items: center;
  gap: 0.75rem;
  min-height: 8rem;
  padding: 0.75rem;
  border: 1.5px dashed var(--input);
  border-radius: var(--radius);
}

.preview { width: 100%; height: min(17rem, 32vh); shape-rendering: crispEdges }
