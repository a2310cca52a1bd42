/* The white glow keeps the marks visible on dark cloth. */
svg {
  position: absolute;
  inset: 0;
  width: 100%;
  height: 100%;
  fill: none;
  stroke: #1d1a18;
  stroke-width: 1.5;
  filter: drop-shadow(0 0 1px white);
  pointer-events: none;
}

rect, path, circle { vector-effect: non-scaling-stroke }

.rings { stroke-width: 1 }

.spotlight { stroke: #c4168a; stroke-width: 3 }

.dashed { stroke-dasharray: 5 4 }

.ghost-motif { stroke: none; opacity: 0.7 }

.backstitch { stroke-width: 2.5; stroke-linecap: round }
