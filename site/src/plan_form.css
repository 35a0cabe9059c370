form { display: grid; grid-template-rows: auto 1fr auto; gap: 1.5rem }
section { display: grid; align-content: start; gap: 0.5rem }
h2, h3, p { margin: 0 }
h3 { display: flex; align-items: center; gap: 0.6rem; font-size: 1rem }

.step {
  display: grid;
  place-items: center;
  width: 1.5rem;
  height: 1.5rem;
  border-radius: 50%;
  background: var(--foreground);
  color: var(--card);
  font-size: 0.8rem;
}

.prediction {
  padding: 0.5rem;
  border-radius: 8px;
  background: var(--secondary);
  text-align: center;
}
