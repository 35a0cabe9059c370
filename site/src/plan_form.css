form { display: grid; gap: 1.25rem }
section { display: grid; gap: 0.5rem }
h2, h3, p { margin: 0 }
h3 { display: flex; align-items: center; gap: 0.6rem; font-size: 1rem }
input[type="range"] { width: 100% }

.step {
  display: grid;
  place-items: center;
  width: 1.5rem;
  height: 1.5rem;
  border-radius: 50%;
  background: var(--foreground);
  color: var(--card);
  font-size: 0.8rem;
}

.position { font-weight: 600; text-align: center }
