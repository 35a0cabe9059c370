.figures {
  display: none;
  gap: 0.3rem;
  padding: 0.5rem 0.7rem;
  border-radius: 8px;
  background: var(--night);
  color: #d3dfe8;
  font-size: 0.875rem;
}

.figures ul { display: flex; flex-wrap: wrap; gap: 0 0.9rem; margin: 0; padding: 0 }
.figures li { display: block; margin: 0 }
.figures b { color: white }

/* This is the width at which the form goes below the picture. */
@media (max-width: 56rem) {
  .figures { display: grid }
}
