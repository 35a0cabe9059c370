.stage {
  position: relative;
  display: grid;
  place-items: end center;
  overflow: hidden;
  border-radius: 14px;
  background: #10263d;
  color: white;
  user-select: none;
}

/* The picture keeps its shape and fits the window, and its scenery spills out to fill the stage. */
svg {
  width: min(100%, max(26rem, (100dvh - 8.5rem) * 600 / 652));
  overflow: visible;
  cursor: ew-resize;
  touch-action: pan-y pinch-zoom;
}

.plumb { stroke: white; stroke-width: 1.5; stroke-dasharray: 3 6; opacity: 0.75 }
.stencil { fill: #d9b44a; font-size: 12px; font-weight: 600; letter-spacing: 3px; text-anchor: middle }

.gross { position: absolute; inset: 1rem auto auto 1.25rem; display: block; margin: 0; pointer-events: none }
.gross dt { color: #b5c8d8; font-size: 0.8rem }
.gross dd { margin: 0; font-size: clamp(1.15rem, 2.4vw, 1.75rem); font-weight: 700; line-height: 1.15 }
