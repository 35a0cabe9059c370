form { display: grid; grid-template-rows: auto 1fr auto; gap: 1.5rem }
section, #estimates { display: grid; align-content: start; gap: 0.5rem }
h2, h3, p { margin: 0 }
h3 { display: flex; align-items: center; gap: 0.6rem; font-size: 1rem }

.step {
  display: grid;
  place-items: center;
  width: 1.5rem;
  height: 1.5rem;
  border-radius: 50%;
  background: var(--foreground);
  color: var(--card);
  font-size: 0.8rem;
}

.position { font-weight: 600; text-align: center }

.locker { display: flex; flex-wrap: wrap; align-items: center; gap: 0.25rem 0 }
.locker .sling-key { width: 4.25rem; font-weight: 600 }
.locker .segmented { display: flex; flex: 1 1 17.5rem }
.locker button { flex: 1; min-width: 0; padding-inline: 0; font-size: 0.85rem }
.locker button[aria-pressed="true"] { background: var(--sling); color: var(--night) }

.prediction {
  padding: 0.5rem;
  border-radius: 8px;
  background: var(--secondary);
  text-align: center;
}

.estimate { display: grid; grid-template-columns: 1fr 8rem; gap: 0.25rem 1rem; align-items: center }
.estimate label { display: block; font-weight: 600 }
.estimate .input input { min-width: 0; font-weight: 600; text-align: right }
.estimate .slider { grid-column: 1 / -1; --ring: var(--sling) }
.estimate .input:has(:invalid) { border-color: var(--destructive) }

/* The browser would only say what’s wrong on submit, and the button is disabled by then. */
.estimate small { grid-column: 1 / -1; color: var(--destructive) }
.estimate:not(:has(:invalid)) small { display: none }

#estimates { scroll-margin: 0.5rem }

.figures {
  display: none;
  gap: 0.3rem;
  padding: 0.5rem 0.7rem;
  border-radius: 8px;
  background: var(--night);
  color: #d3dfe8;
  font-size: 0.875rem;
}

.figures ul { display: flex; flex-wrap: wrap; gap: 0 0.9rem; margin: 0; padding: 0 }
.figures li { display: block; margin: 0 }
.figures b { color: white }

/* This is the width at which the form goes below the picture. */
@media (max-width: 56rem) {
  .figures { display: grid }
}
