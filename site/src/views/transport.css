.transport {
  display: flex;
  flex-flow: row wrap;
  align-items: center;
  gap: 0.5rem 1rem;
  min-width: 0;
  margin: 0;
  padding: 0.8rem 1rem 0.6rem;
  border: 0;
  border-top: 1px solid var(--border);
  border-radius: 0;
  background: var(--background);
}

.play { flex: 1 0 10.5rem; height: 2.8rem; font-size: 1.05rem }

.track { --stop: min(4.6rem, 17vw); flex: 100 1 22rem; min-width: 0; display: grid; gap: 0.3rem }

/* The margins put the thumb over the middle of each stage's button. */
.track input {
  appearance: none;
  width: auto;
  min-height: 0;
  height: 8px;
  margin: 0.5rem calc(var(--stop) / 2 - 11px);
  padding: 0;
  border: 0;
  border-radius: 4px;
  background: linear-gradient(90deg, #5aa9a0, #ffd98a 22%, #ff7a1a 42%, #a83a1c 62%, #7d8794);
  overflow: visible;
  cursor: grab;
}

.track input::-webkit-slider-thumb {
  appearance: none;
  width: 22px;
  height: 25px;
  border: 0;
  border-radius: 0;
  box-shadow: none;
  background: #fff8ec;
  clip-path: var(--hexagon);
}

.stops { display: flex; justify-content: space-between }
.stops button { width: var(--stop); padding-inline: 0; color: var(--muted-foreground) }
.stops button[aria-current="step"] { color: var(--foreground); font-weight: 700 }
