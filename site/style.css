@import "stet/look";

@palette { color: #f0883e; gray: warm }

:root {
  --font-heading: "Iowan Old Style", "Palatino Linotype", Palatino, Georgia, serif;
  --font-size: 14px;
  --sea: #0e1a22;
}

.app {
  display: grid;
  grid-template: auto minmax(0, 1fr) / minmax(0, 1fr);
  height: 100dvh;
}

.masthead {
  display: flex;
  align-items: center;
  gap: 0.5rem;
  padding: 0.6rem 1rem;
  border-bottom: 1px solid var(--border);
}

.masthead h1 { margin: 0; font-size: 1.35rem; font-weight: 600 }

.stage { background: radial-gradient(ellipse at 50% 45%, #16303d, var(--sea) 75%) }
