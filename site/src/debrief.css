.debrief { display: grid; grid-template: auto auto 1fr auto / minmax(0, 1fr); gap: 0.85rem }
.debrief :global([role="tabpanel"]) { margin: 0; padding: 0 }
h3, p { margin: 0 }

.verdict {
  display: block;
  padding: 0.7rem 0.9rem;
  border-radius: 10px;
  background: var(--tone-soft);
}

.verdict h3 { color: var(--tone); font-size: 1.25rem; outline: none }
