#estimates { display: grid; align-content: start; gap: 0.5rem; scroll-margin: 0.5rem }

.estimate { display: grid; grid-template-columns: 1fr 8rem; gap: 0.25rem 1rem; align-items: center }
.estimate label { display: block; font-weight: 600 }
.estimate .input input { min-width: 0; font-weight: 600; text-align: right }
.estimate .slider { grid-column: 1 / -1; --ring: var(--sling) }
.estimate .input:has(:invalid) { border-color: var(--destructive) }

/* The browser would only say what’s wrong on submit, and the button is disabled by then. */
.estimate small { grid-column: 1 / -1; color: var(--destructive) }
.estimate:not(:has(:invalid)) small { display: none }
