@import "stet/look";

@palette { color: #f0883e; gray: warm }

:root {
  --font-heading: "Iowan Old Style", "Palatino Linotype", Palatino, Georgia, serif;
  --font-size: 14px;
  --sea: #0e1a22;
  --above: #ffc266;
  --below: #8fd8ff;
  --hexagon: polygon(50% 0, 100% 25%, 100% 75%, 50% 100%, 0 75%, 0 25%);
}

.app {
  display: grid;
  grid-template: auto minmax(0, 1fr) / minmax(0, 1fr) 29rem;
  height: 100dvh;
}

.stage {
  display: grid;
  grid-template: auto minmax(0, 1fr) auto auto / minmax(0, 1fr);
  background: radial-gradient(ellipse at 50% 45%, #16303d, var(--sea) 75%);
}

.panel {
  display: flex;
  flex-direction: column;
  gap: 0.7rem;
  padding: 1rem;
  overflow-y: auto;
  border-left: 1px solid var(--border);
}

/* On a narrow screen, the panel goes below the map, and the page scrolls. */
@media (width < 62rem) {
  .app { grid-template: none / minmax(0, 1fr); height: auto }
  .stage { grid-template-rows: auto min(72vw, 65dvh) auto auto }
  .panel { border-left: 0; border-top: 1px solid var(--border) }
}
