.stage {
  container-type: inline-size;
  position: relative;
  display: grid;
  align-self: start;
  place-items: end center;
  overflow: hidden;
  border-radius: 14px;
  background: #10263d;
  color: white;
  user-select: none;
  scroll-margin: var(--gutter);
}

.plumb { stroke: white; stroke-width: 1.5; stroke-dasharray: 3 6; opacity: 0.75 }
.caption { fill: #ff9dbf; font-size: 16px; text-anchor: middle }

.stencil {
  fill: #d9b44a;
  font-size: 12px;
  font-weight: 600;
  letter-spacing: 3px;
  text-anchor: middle;
}

.gauge { position: absolute; top: 1rem; display: block; margin: 0; pointer-events: none }
.gauge dt { color: #b5c8d8; font-size: 0.8rem }

.gauge dd {
  margin: 0;
  font-size: clamp(1.15rem, 2.4vw, 1.75rem);
  font-weight: 700;
  line-height: 1.15;
}

.gross { left: 1.25rem }
.tilt { right: 1.25rem; text-align: right }

.angle-note {
  position: relative;
  grid-area: 2 / 1;
  margin-bottom: 0.6rem;
  color: #b5c8d8;
  text-align: center;
  pointer-events: none;
}

.unit-choice {
  position: absolute;
  bottom: 0.6rem;
  left: 1.25rem;
  display: flex;
  align-items: center;
  gap: 0.6rem;
  background: none;
}

.unit-choice span { color: #b5c8d8; font-size: 0.8rem }
.unit-choice button { min-width: 2.75rem }
.unit-choice button[aria-pressed="true"] { background: white; color: var(--night) }

/* The ropes can reach a narrow stage’s top corners, so there the gauges stand below the picture. */
@container (max-width: 46rem) {
  .gauge { position: relative; inset: auto; grid-area: 2 / 1; margin: 0 1.25rem 0.6rem }
  .gross { justify-self: start }
  .tilt { justify-self: end }
  .angle-note { max-width: calc(100% - 13rem) }
  .unit-choice { position: relative; inset: auto; justify-self: start; margin: 0 1.25rem 0.75rem }
}

@media (max-width: 32rem) {
  .stage { margin: calc(-1 * var(--gutter)) calc(-1 * var(--gutter)) 0; border-radius: 0 }
  .stencil { font-size: 16px }
}
