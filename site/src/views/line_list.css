ul { display: grid; gap: 4px; margin: 0; padding: 0; list-style: none; outline: none }
ul:not(:has(li)) { display: none }

/* A long list scrolls by itself, so that the other two jobs stay in sight. */
@media (min-width: 861px) {
  ul { max-height: max(9rem, 100dvh - 27rem); overflow-y: auto }
}

.line {
  display: grid;
  grid-template-columns: auto 1fr auto;
  align-items: center;
  gap: 4px 8px;
  padding: 4px 0 4px 4px;
  border-radius: var(--radius);
  background: #ffffff08;
  color: var(--good);
}

.line:hover { background: #ffffff14 }
.tips { grid-column: 1 / -1; display: grid; gap: 4px; padding-inline-end: 4px }
.move { grid-column: 2; justify-self: start; border: 1px solid color-mix(in srgb, var(--tip-text) 35%, transparent) }
.faulted { color: var(--bad) }
p { margin: 0; font-size: 0.8125rem; line-height: 1.25 }
select { width: 4.6rem; height: 1.9rem; min-height: 0; padding-block: 0; padding-inline-start: 8px; font-size: 0.8125rem; font-weight: 600 }
