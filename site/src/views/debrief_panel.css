.headline { font: italic 1.35rem / 1.2 var(--font-heading); color: var(--primary-text); outline: none }

.outcome { display: flex; align-items: center; gap: 3px; margin-inline-start: auto; color: var(--bad); font: 600 0.8125rem var(--font-sans); letter-spacing: 0 }
.outcome.right { color: var(--good) }

ul { display: grid; gap: 4px; margin: 0; padding: 0; list-style: none }
ul:not(:has(li)) { display: none }

.finding {
  display: grid;
  grid-template-columns: 2.3rem 1fr;
  gap: 6px;
  padding: 6px 8px;
  border-radius: var(--radius);
  background: #ffffff08;
  font-size: 0.8125rem;
  line-height: 1.3;
}

.finding:hover, .finding:focus { background: #ffffff1a }
.finding b { color: var(--bad) }

h3 { margin: 4px 0 0; color: var(--tip-text); font: 600 0.875rem var(--font-sans) }
.polish li { margin: 0 }
