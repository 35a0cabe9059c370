/* The picture keeps its shape and fits the window, and its scenery spills out to fill the stage. */
svg {
  width: min(100%, max(26rem, (100dvh - 8.5rem) * 620 / 652));
  overflow: visible;
}

.planning { cursor: ew-resize; touch-action: pan-y pinch-zoom }
