.frame { position: relative; min-height: 0; min-width: 0 }

svg {
  position: absolute;
  inset: 0;
  width: 100%;
  height: 100%;
  touch-action: none;
  user-select: none;
}

.station.below { --tint: var(--below) }
.station.above { --tint: var(--above) }
