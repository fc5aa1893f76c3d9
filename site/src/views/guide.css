.guide { width: min(42rem, 100vw - 2rem); max-width: none; font-size: 0.875rem; line-height: 1.4 }
h2 { font: 600 1.4rem var(--font-heading); outline: none }
h3 { font: 600 1.1rem var(--font-heading) }
.sample p { margin: 0 }
li + li { margin-top: 4px }

.sample { display: flex; align-items: center; gap: 16px }
.sample svg { flex: none; width: 7rem; border-radius: var(--radius); background: var(--paper) }
.sample-line { stroke: var(--graphite); stroke-width: 9 }

.keys { display: grid; grid-template-columns: repeat(auto-fit, minmax(16rem, 1fr)); gap: 0 32px }
