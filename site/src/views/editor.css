.editor {
  display: grid;
  grid-template-columns: minmax(0, 1fr);
  gap: 0.6rem;
  padding: 0.8rem;
  border: 1px solid var(--border);
  border-radius: var(--radius);
  background: var(--card);
}

.title { display: flex; align-items: center; gap: 0.5rem }

.title input[type="color"] {
  flex: none;
  width: 2.1rem;
  height: 2.4rem;
  padding: 0;
  border: 0;
  cursor: pointer;
}

.title input::-webkit-color-swatch-wrapper { padding: 0 }
.title input::-webkit-color-swatch { border: 0; border-radius: 0; clip-path: var(--hexagon) }

.name { flex: 1; min-width: 0; font: 600 1.25rem var(--font-heading) }

.pair { display: grid; grid-template-columns: repeat(2, minmax(0, 1fr)); gap: 0.8rem }
.pair :global(input) { width: 100%; min-width: 0 }

.pair :global(form) { position: relative; margin: 0; min-width: 0 }

/* A message takes no room, or it would move what someone was just about to click. */
.pair :global(.field-error) { position: absolute; top: 100%; left: 0; right: 0; margin: 0; line-height: 1rem; white-space: normal }
.editor :global(.field-error) { padding-top: 0.3rem }
.editor:has(:global(.field-error)) .remark { visibility: hidden }

.clipped { overflow: hidden; text-overflow: ellipsis; white-space: nowrap }

/* A message has one line, in the gap below its row. */
.settings { row-gap: 1rem; padding-top: 0.8rem; border-top: 1px solid var(--border) }
.settings :global(.field-error) { right: auto; white-space: nowrap }

.total { display: grid; grid-template-columns: 4.4rem minmax(0, 1fr); align-items: end; gap: 0.5rem }
.total :global(label) { grid-template-columns: 100%; white-space: nowrap }
.total :global(input[type="range"]) { margin-bottom: 0.4rem }

/* Its name is beside it, to leave the table as much height as it can. */
.least { grid-column: 1 / -1 }
.least :global(label) { display: flex; align-items: center; gap: 0.6rem }
.least :global(input) { width: 4.4rem }

/* Some remarks take two lines, which mustn't move the table either. */
.remark { min-height: 2lh; margin: 0; font-size: 0.92rem; color: var(--muted-foreground) }

.add { flex: none }

/* Beside the map, the summary grows upward. So the button goes below it, where an entry that adds a
   line can't move it from under a click. */
@media (width >= 62rem) {
  .add, .settings { order: 1 }
}
