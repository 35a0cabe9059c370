.record {
  display: flex;
  flex-wrap: wrap;
  gap: 1.25rem 3rem;
  padding: 1.1rem 1.25rem;
  border: 1px solid var(--border);
  border-radius: 14px;
  background: var(--card);
}

.totals {
  display: flex;
  flex: 0 1 11rem;
  flex-wrap: wrap;
  align-content: space-evenly;
  gap: 0.5rem 2rem;
  margin: 0;
}

.totals dd { margin: 0; font-size: 1.75rem; font-weight: 700; line-height: 1.2 }

figure {
  display: grid;
  flex: 1 1 24rem;
  grid-template-columns: auto minmax(0, 1fr);
  gap: 0.6rem;
  margin: 0 0 1.25rem;
}

figcaption { display: flex; flex-wrap: wrap; grid-column: 1 / -1; gap: 0.25rem 1rem; margin: 0 }
.close { --sling: color-mix(in srgb, var(--success-mark) 25%, transparent) }

.axis {
  display: grid;
  align-content: space-between;
  color: var(--muted-foreground);
  font-size: 0.75rem;
  text-align: right;
}

.plot {
  position: relative;
  display: grid;
  grid-template-columns: repeat(20, minmax(0, 1fr));
  height: 8rem;
  border-block: 1px solid var(--border);
  background: linear-gradient(var(--input) 0 0) center / 100% 1px no-repeat;
}

.band {
  position: absolute;
  inset-inline: 0;
  background: color-mix(in srgb, var(--success-mark) 18%, transparent);
}

.column { position: relative }

.column span {
  position: absolute;
  width: 30%;
  min-height: 2px;
  border-radius: 2px;
  background: var(--sling);
}

.column .left { left: 18% }
.column .right { right: 18% }

/* A miss that’s too small to see still has some height, which mustn’t reach up into the green. */
.column .low { top: 50% }

.column small {
  position: absolute;
  inset: 100% -1rem auto;
  color: var(--muted-foreground);
  font-size: 0.7rem;
  text-align: center;
}

@media (max-width: 40rem) {
  .totals { flex-basis: 100% }
  .column:nth-child(odd) small { display: none }
}
