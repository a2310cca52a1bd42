header {
  display: grid;
  grid-template: "brand tabs actions" / 1fr auto 1fr;
  align-items: center;
  gap: 0 1rem;
  min-height: 3.25rem;
  padding: 0 0.875rem;
  border-bottom: 1px solid var(--border);
}

h1 {
  grid-area: brand;
  display: flex;
  align-items: center;
  gap: 0.625rem;
  margin: 0;
  font-size: 1.25rem;
  white-space: nowrap;
}

h1 svg {
  flex: none;
  width: 1.75rem;
  stroke: var(--primary-text);
  stroke-width: 3;
  stroke-linecap: round;
}

.actions {
  grid-area: actions;
  display: flex;
  justify-content: end;
  gap: 0.25rem;
}

.tabs { grid-area: tabs; align-self: stretch; border: 0; box-shadow: none; font-size: 0.9375rem }

.tabs :global([role="tab"]) { height: auto }

@media screen and (max-width: 64rem) {
  header { grid-template: "brand actions" 3rem "tabs tabs" 2.75rem / minmax(0, 1fr) auto }

  .tabs { justify-content: center }
}

@media screen and (max-width: 44rem) {
  header { gap: 0; padding-right: 0.25rem }

  h1 { font-size: 0.9375rem; line-height: 1; white-space: normal }

  .actions { gap: 0 }

  .actions > :global(button) { padding-inline: 0.625rem }
}

@media print {
  header { display: none }
}
