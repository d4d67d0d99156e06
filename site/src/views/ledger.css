.ledger { flex: 1 1 auto; min-height: 9rem; overflow: auto; font-variant-numeric: tabular-nums }

/* The rows scroll by whole pixels, which could otherwise leave a sliver of the last one hidden. */
.ledger :global(table) { margin-bottom: 1px }

.ledger :global(th), .ledger :global(td) { height: auto; padding: 0.33rem 0.3rem }
.ledger :global(th button) { gap: 0; margin: 0; padding-inline: 0 }

/* The names get whatever room the numbers leave, so that the differences are always in view. */
.ledger :global(tr > :first-child) { width: 100%; min-width: 0; max-width: 0 }

.row-link, .people, .figure { overflow: hidden; text-overflow: ellipsis; white-space: nowrap; vertical-align: bottom }
.row-link { max-width: 100% }

/* A figure may have hundreds of decimals. Its field shows them all. */
.figure { display: inline-block; max-width: 5rem }

.swatch {
  display: inline-block;
  width: 0.85rem;
  height: 0.98rem;
  margin-right: 0.45rem;
  vertical-align: -0.15rem;
  clip-path: var(--hexagon);
}

.above { color: var(--above); font-weight: 700 }
.below { color: var(--below); font-weight: 700 }

.summary {
  display: grid;
  gap: 0.3rem;
  max-height: 9rem;
  margin: 0;
  padding: 0;
  overflow: auto;
  flex: none;
  list-style: none;
  color: var(--muted-foreground);
}

.summary li { margin: 0; overflow-wrap: anywhere }
.summary b { color: var(--foreground) }

/* A phone has no room for the heights, which are in the fields above. */
@media (width < 36rem) {
  .ledger :global(tr > :nth-child(3)) { display: none }
  .people { display: inline-block; max-width: calc(100vw - 15.7rem) }
  .ledger :global(table) { font-size: 0.88rem }
  .ledger :global(th), .ledger :global(td) { padding-inline: 0.15rem }
}
