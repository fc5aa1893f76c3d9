.frame { grid-area: chart; position: relative; min-height: 0; min-width: 0 }

svg {
  position: absolute;
  inset: 0;
  width: 100%;
  height: 100%;
  touch-action: none;
  user-select: none;
  cursor: crosshair;
}

.station.below { --tint: var(--below) }
.station.above { --tint: var(--above) }

svg[data-tool="nudge"] { cursor: grab }
svg[data-tool="nudge"]:active { cursor: grabbing }
svg[data-tool="none"] { cursor: default }
