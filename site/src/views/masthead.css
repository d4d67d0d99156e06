.masthead {
  grid-column: 1 / -1;
  display: flex;
  flex-wrap: wrap;
  align-items: center;
  gap: 0.3rem 0.5rem;
  padding: 0.6rem 1rem;
  border-bottom: 1px solid var(--border);
}

hgroup { flex: 1 1 20rem; display: flex; flex-wrap: wrap; align-items: baseline; gap: 0 1rem; margin: 0 }

h1 { margin: 0; font-size: 1.45rem; font-weight: 600 }

hgroup p { margin: 0; font: italic 1.05rem var(--font-heading); color: var(--muted-foreground) }
