@import "stet/look";

@palette { color: #f0883e; gray: warm }

:root {
  --font-heading: "Iowan Old Style", "Palatino Linotype", Palatino, Georgia, serif;
  --font-size: 14px;
  --sea: #0e1a22;
}

.app {
  display: grid;
  grid-template: auto minmax(0, 1fr) / minmax(0, 1fr);
  height: 100dvh;
}

.masthead {
  display: flex;
  align-items: center;
  gap: 0.5rem;
  padding: 0.6rem 1rem;
  border-bottom: 1px solid var(--border);
}

.masthead h1 { margin: 0; font-size: 1.35rem; font-weight: 600 }

.stage {
  display: grid;
  grid-template: minmax(0, 1fr) auto auto / minmax(0, 1fr);
  background: radial-gradient(ellipse at 50% 45%, #16303d, var(--sea) 75%);
}

.caption {
  margin: 0;
  padding: 0.3rem 1rem 0.7rem;
  font: italic 1.15rem var(--font-heading);
  text-align: center;
  color: #d9cfc0;
}
