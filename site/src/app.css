.app {
  display: flex;
  flex-direction: column;
  height: 100dvh;
}

.designer {
  display: grid;
  grid-template: "stage" minmax(0, 1fr) / minmax(0, 1fr);
  height: 100%;
}
