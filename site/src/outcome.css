.outcome { display: grid; gap: 0.7rem }
h4, p, ul { margin: 0 }

.findings { display: grid; gap: 0.4rem; padding: 0; list-style: none }
.findings li { display: grid; grid-template-columns: 1.2rem 1fr; gap: 0.5rem; margin: 0 }
.findings li :global(svg) { margin-top: 0.2em; color: var(--destructive); stroke-width: 3 }
.findings li.good :global(svg) { color: var(--success) }

.re-rig { padding: 0.6rem 0.75rem; border-radius: 10px; background: var(--warning-soft) }

.result { display: grid; grid-template-columns: 1fr auto; gap: 0.3rem; align-items: center }
.result h4 { font-size: 1em }
.result p { color: var(--muted-foreground) }
.result strong { color: var(--foreground) }
.result .miss { justify-self: end }

.bar {
  position: relative;
  grid-column: 1 / -1;
  height: 0.8rem;
  margin-bottom: 0.45rem;
  border-radius: 4px;
  background: var(--secondary);
}

.bar span { position: absolute }
.fill { inset: 0 auto 0 0; border-radius: 4px 0 0 4px; background: var(--sling) }

.band {
  inset-block: -3px;
  border-radius: 3px;
  background: color-mix(in srgb, var(--success-mark) 30%, transparent);
}

.marker {
  top: 0.45rem;
  width: 0.9rem;
  height: 0.8rem;
  translate: -50%;
  background: var(--foreground);
  clip-path: polygon(50% 0, 100% 100%, 0 100%);
}

.tip {
  display: grid;
  grid-template-columns: 1.2rem 1fr;
  gap: 0.5rem;
  padding: 0.6rem 0.75rem;
  border-radius: 10px;
  background: var(--secondary);
}

.tip :global(svg) { margin-top: 0.2em; color: var(--primary-text) }
