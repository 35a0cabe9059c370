.shade { fill: #08131d; opacity: 0.45 }
.beam { fill: var(--safety-yellow); stroke: #6b4c00; stroke-width: 1.5 }
.plate { fill: #111b24 }

text { text-anchor: middle }
.name { fill: #d3dfe8; font-size: 13.5px }
.weight { fill: white; font-size: 15.5px; font-weight: 700 }

.balance circle { fill: white; stroke: #111b24; stroke-width: 2 }
.balance .halo { fill: #ff4f8b; stroke: none; opacity: 0.65 }
.balance path { fill: #111b24 }

.thumbnail { flex: none; width: 6.5rem; height: auto; border-radius: 6px; background: var(--night) }

/* A phone draws the picture small, so the figures take the room that “kg” had. A “t” stays. */
@media (max-width: 32rem) {
  .name { font-size: 16px }
  .weight { font-size: 22px; translate: 0 2px }
  .unit.kilograms { display: none }
}
