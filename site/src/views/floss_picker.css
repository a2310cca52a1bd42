.shade-card { width: 46rem; max-width: calc(100vw - 1.5rem) }

.shade-card :global(input) { width: 100%; margin-top: 0.75rem }

.shades {
  display: grid;
  grid-template-columns: repeat(auto-fill, minmax(3.25rem, 1fr));
  gap: 0.25rem;
}

/* The stripes suggest thread that's wound on a bobbin. */
.shades button {
  height: 2.5rem;
  border-radius: 0.25rem;
  background-image: repeating-linear-gradient(172deg, #fff2 0 1px, #0000 1px 3px, #0001 3px 4px);
  box-shadow: inset 0 0 0 1px #0002;
  font-size: 0.75rem;
  font-weight: 600;
  text-align: center;
}

.shades button:hover { scale: 1.1 }

footer { align-items: center; justify-content: space-between }

@media (forced-colors: active) {
  .shades button { border-color: CanvasText; outline-color: Highlight; forced-color-adjust: none }
}
