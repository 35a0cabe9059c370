.lift { display: flex; flex-wrap: wrap; align-items: center; gap: 0.3rem 0.9rem }
.lift small { display: block; color: var(--muted-foreground) }
.job { display: block; font-size: 0.8rem; font-weight: 600 }
.not-yet { display: block; color: var(--muted-foreground); white-space: normal }

.nothing {
  margin: 0;
  padding: 1.75rem 1rem;
  border: 1px dashed var(--input);
  border-radius: 14px;
  color: var(--muted-foreground);
  text-align: center;
}

.sheet {
  padding: 0.4rem 1rem;
  border: 1px solid var(--border);
  border-radius: 14px;
  background: var(--card);
}

.sheet :global(tbody tr:last-child td) { border-bottom: none }
