.bands { opacity: 0.82; fill-rule: evenodd }
.true-line, .true-center, .gust { fill: none; stroke: white; stroke-linecap: round; stroke-linejoin: round }
.true-line { stroke-width: 11 }
.true-center { stroke-width: 10 }
.true-center .outline { stroke: var(--ink); stroke-width: 20 }
.gust { stroke: #1d4157; stroke-width: 5; opacity: 0; stroke-dasharray: 0.3 1.4 }

@media (prefers-reduced-motion: no-preference) {
  .gust { animation: blow 3s linear infinite }
}

@keyframes blow {
  from { stroke-dashoffset: 0.3 }
  50% { opacity: 0.4 }
  to { stroke-dashoffset: -1 }
}

.fader {
  grid-area: toolbar;
  display: flex;
  align-items: center;
  justify-content: center;
  gap: 14px;
  height: 2.25rem;
  font-size: 0.875rem;
}
.fader input { width: min(18rem, 40vw) }

.legend { grid-area: advice; display: flex; flex-wrap: wrap; align-items: center; justify-content: center; gap: 0 24px; min-height: 2.75rem }
@media (min-width: 861px) { .legend { padding-inline-end: 8rem } }
.legend ol { display: flex; flex: 0 1 26rem; min-width: 0; margin: 0; padding: 0; list-style: none }
.legend li { flex: 1; min-width: 0; margin: 0; border-top: 10px solid; font-size: 0.7rem }
.legend span { display: inline-block; translate: -50% }
.legend p { margin: 0; color: var(--muted-foreground); font-size: 0.8125rem }
