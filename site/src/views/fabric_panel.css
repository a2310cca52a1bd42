.cloths { display: flex; gap: 0.1875rem }

.cloths button {
  width: 1.5rem;
  height: 1.5rem;
  min-height: 0;
  border-radius: 50%;
  box-shadow: inset 0 0 0 1px #8888;
}

.cloths [aria-pressed="true"] { box-shadow: 0 0 0 2px var(--primary-text) }

footer { display: flex; align-items: center; justify-content: space-between }

@media (forced-colors: active) {
  .cloths button { border-color: CanvasText; outline-color: Highlight; forced-color-adjust: none }

  .cloths [aria-pressed="true"] { box-shadow: 0 0 0 3px Highlight }
}
