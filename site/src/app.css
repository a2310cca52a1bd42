.app {
  display: flex;
  flex-direction: column;
  height: 100dvh;
}

main { flex: 1; min-height: 0 }

.screen { height: 100%; margin: 0; padding: 0; overflow-y: auto }

.designer {
  display: grid;
  grid-template: "supplies stage planning" minmax(0, 1fr) / 16rem minmax(0, 1fr) 19.5rem;
  height: 100%;
}

.supplies {
  grid-area: supplies;
  overflow-y: auto;
  border-right: 1px solid var(--border);
}

.planning {
  grid-area: planning;
  display: flex;
  flex-direction: column;
  overflow-y: auto;
  border-left: 1px solid var(--border);
}

@media screen and (max-width: 68rem) {
  .designer {
    grid-template: "supplies stage" max(68dvh, 18rem) "planning planning" auto / 16rem minmax(0, 1fr);
    height: auto;
  }

  .planning {
    display: grid;
    grid-template-columns: repeat(auto-fit, minmax(19rem, 1fr));
    border-left: 0;
  }

  .planning > :global(.panel) { border-top: 1px dashed var(--border) }
}

@media screen and (max-width: 44rem) {
  .designer { grid-template: "stage" max(56dvh, 20rem) "supplies" "planning" / minmax(0, 1fr) }

  .supplies { border-right: 0 }
}

@media print {
  .app, .screen { display: block; height: auto; overflow: visible }

  .alert { display: none }
}
