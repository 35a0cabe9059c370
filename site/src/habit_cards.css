.cards {
  display: grid;
  grid-template-columns: repeat(auto-fit, minmax(min(19rem, 100%), 1fr));
  gap: var(--gutter);
}

.habit {
  display: grid;
  grid-template-columns: 6rem 1fr;
  grid-template-rows: auto 1fr;
  gap: 0.25rem 1rem;
  padding: 1rem;
  border: 1px solid var(--border);
  border-radius: 14px;
  background: var(--card);
}

.habit h3, .habit p { margin: 0 }
.habit h3 { font-size: 1rem }

.habit footer {
  display: flex;
  grid-column: 1 / -1;
  align-items: center;
  justify-content: space-between;
  gap: 0.5rem;
}

.gauge {
  grid-column: 1 / -1;
  height: 0.5rem;
  margin-block: 0.6rem 0.4rem;
  border-radius: 1rem;
  background: var(--secondary);
}

.gauge span {
  display: block;
  height: 100%;
  border-radius: inherit;
  background: currentColor;
  transition: width 0.6s;
}

.sketch {
  grid-row: span 2;
  border-radius: 8px;
  background: var(--night);
  fill: none;
  stroke-linejoin: round;
}

.slings { stroke: #d3dfe8; stroke-width: 1.5 }
.frame { stroke: var(--safety-yellow); stroke-width: 3 }
.heavy { fill: #ff4f8b }
.light { fill: #8fa5b6 }
