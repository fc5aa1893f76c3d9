.toolbar { grid-area: toolbar; display: flex; flex-wrap: wrap; align-items: center; justify-content: center; gap: 8px 16px }
.history { display: flex }

.levels { display: flex; max-width: 100%; overflow-x: auto; padding: 3px; border-radius: 99px; background: var(--well) }
.levels button {
  position: relative;
  flex: none;
  padding: 5px 9px;
  border-radius: 99px;
  color: var(--muted-foreground);
  font-size: 0.875rem;
  font-weight: 600;
}
.levels button:hover, .levels .drawn { color: var(--foreground) }
.levels button[aria-pressed="true"] { background: var(--paper); color: var(--ink) }

/* A dot marks each level that has a line. */
.drawn::after {
  content: "";
  position: absolute;
  inset: auto calc(50% - 2px) 1px;
  height: 4px;
  border-radius: 2px;
  background: var(--primary);
}

/* Its height is fixed, so that the chart never moves under the pencil when the advice changes. */
.advice { grid-area: advice; display: flex; align-items: center; justify-content: center; gap: 12px; height: 2.75rem; padding-inline-end: 8rem }
.advice p { margin: 0; text-align: center; line-height: 1.3 }
.advice button { flex: none }
[data-tone="good"] { color: var(--good) }
[data-tone="bad"] { color: var(--bad) }
.dropped { color: var(--primary-text) }
.below { color: #86bdf2 }
.above { color: #f5a96b }

.tools { grid-area: tools; display: flex; flex-direction: column; justify-content: center; gap: 4px }
.tools button {
  display: grid;
  justify-items: center;
  gap: 3px;
  width: 3.5rem;
  padding: 9px 0 7px;
  border-radius: var(--radius);
  color: var(--muted-foreground);
  font-size: 0.72rem;
}
.tools :global(svg) { width: 1.3rem; height: 1.3rem }
.tools button:hover { background: var(--well); color: var(--foreground) }
.tools button[aria-pressed="true"] { background: var(--paper); color: var(--ink) }
.letter { font: 700 1.35rem / 1.3rem var(--font-heading) }

/* The longest advice is a verdict with a dropped line before it. */
@media (max-width: 1270px) { .advice { font-size: 0.8125rem } }
@media (max-width: 1150px) { .advice { height: 5.5rem } }

@media (max-width: 860px) {
  .toolbar { gap: 0 4px }
  .levels { flex-wrap: wrap; justify-content: center; border-radius: 18px }
  .levels button { padding-inline: 7px }
  .tools { flex-direction: row }
  .advice { height: 4.5rem; padding: 0 }
}

@media not (pointer: coarse) {
  .pinch { display: none }
}
