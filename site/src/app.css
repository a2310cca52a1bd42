.app {
  display: flex;
  flex-direction: column;
  height: 100dvh;
}

main { flex: 1; min-height: 0 }

.designer {
  display: grid;
  grid-template: "supplies stage" minmax(0, 1fr) / 16.5rem minmax(0, 1fr);
  height: 100%;
}

.supplies {
  grid-area: supplies;
  overflow-y: auto;
  border-right: 1px solid var(--border);
}
