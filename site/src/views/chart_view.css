.frame { grid-area: chart; position: relative; min-height: 0; min-width: 0 }

svg {
  position: absolute;
  inset: 0;
  width: 100%;
  height: 100%;
  touch-action: none;
  user-select: none;
  cursor: crosshair;
}

.station.below { --tint: var(--below) }
.station.above { --tint: var(--above) }

.cursor { stroke: var(--pencil); stroke-width: 10; stroke-linecap: round }
svg:focus:not(:focus-visible) { outline: none }

svg[data-tool="nudge"] { cursor: grab }
svg[data-tool="nudge"]:active { cursor: grabbing }
svg[data-tool="none"] { cursor: default }

/* The buttons sit in this box's corner, which keeps them off the chart's edge. */
.zoom { grid-area: advice; position: relative; margin-bottom: -4px; pointer-events: none }
.zoom :global(button) { pointer-events: auto }

@media (max-width: 860px) {
  .zoom { grid-area: chart }
}
