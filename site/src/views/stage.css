.stage {
  grid-area: stage;
  display: grid;
  grid-template: minmax(0, 1fr) auto / minmax(0, 1fr);
}

.frame {
  position: relative;
  overflow: hidden;
  background: var(--table);
}

canvas {
  position: absolute;
  inset: 0;
  width: 100%;
  height: 100%;
  outline-offset: -2px;
  cursor: crosshair;
  touch-action: none;
}

footer {
  display: flex;
  align-items: center;
  gap: 0.25rem 1rem;
  /* If its words could change its height, the cloth would move under the pointer. */
  height: 3.25rem;
  overflow: hidden;
  padding: 0.375rem 0.75rem;
  border-top: 1px solid var(--border);
}

.segmented { flex: none }

canvas.panning { cursor: grab }

footer p { margin: 0; line-height: 1.25 }

.caption b { display: block; color: var(--foreground) }

@media (max-width: 78rem) {
  footer { font-size: 0.8125rem }
}

@media (max-width: 44rem) {
  footer { flex-direction: column; height: 5.5rem; font-size: 0.75rem; text-align: center }
}
