.toolbar {
  display: flex;
  flex-wrap: wrap;
  align-items: center;
  justify-content: center;
  gap: 0.4rem 1rem;
  min-height: 3.4rem;
  padding: 0.7rem 1rem 0;
}

.width { display: flex; align-items: center; gap: 0.5rem; color: var(--muted-foreground) }
.width input { width: 7rem }

/* It has the same room with any number of trades, or none, so that a trade doesn't move the map. */
.take-back { width: 12em; padding-inline: 0; overflow: hidden }
.vacant { visibility: hidden }

.caption {
  margin: 0;
  padding: 0.3rem 1rem 0.7rem;
  font: italic 1.15rem var(--font-heading);
  text-align: center;
  color: #d9cfc0;
}

@media (width < 36rem) {
  .toolbar { column-gap: 0.4rem; padding-inline: 0.4rem }
  .width input { width: 4rem }
  .caption { min-height: calc(2lh + 1rem); font-size: 1rem }
}
