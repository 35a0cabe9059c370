.debrief { display: flex; flex-direction: column; gap: 0.85rem }
.debrief :global([role="tabpanel"]) { margin: 0; padding: 0 }
h3, p { margin: 0 }

.verdict {
  display: block;
  padding: 0.7rem 0.9rem;
  border-radius: 10px;
  background: var(--tone-soft);
}

.verdict h3 { color: var(--tone); font-size: 1.25rem; outline: none }

.pairs ul { margin: 0.15rem 0; font-weight: 600 }
.pairs li { margin: 0 }

footer { display: grid; grid-template-columns: 1fr 1fr; gap: 0.5rem; margin-top: auto }
