@import "stet/look";

@palette { color: #e0a94a; gray: cool }

:root {
  --font-heading: "Iowan Old Style", "Palatino Linotype", Palatino, Georgia, "Liberation Serif", serif;
  --radius: 8px;

  /* The chart is always ink on paper. */
  --paper: #faf6ea;
  --ink: #27343b;
  --graphite: #3b4248;
  --pencil: #0b7a6b;
  --fault: #c21f4a;
  --highlight: #ffd23fb0;
  --doubt: #7a3fb0;
  --tip-ink: #00789e;
  --below: #1b62b3;
  --above: #b4500a;

  /* The desk round it is always dark. */
  --desk: #1b2b33;
  --well: #121e24;
  --rule: #ffffff1c;
  --good: #8fdcb0;
  --bad: #ff9fb0;
  --tip-text: #a5dcf5;
}

.desk {
  display: grid;
  grid-template-columns: minmax(0, 1fr) 20rem;
  height: 100dvh;
  background: var(--desk);
}

main {
  display: grid;
  grid-template:
    ".     toolbar" auto
    "tools chart" minmax(0, 1fr)
    ".     advice" auto
    / auto minmax(0, 1fr);
  gap: 6px 8px;
  min-height: 0;
  padding: 12px 14px 4px 8px;
}

aside {
  display: grid;
  grid-template-rows: auto minmax(0, 1fr) auto;
  min-height: 0;
  border-inline-start: 1px solid var(--rule);
  background: var(--well);
  font-size: 0.875rem;
}

aside > header, aside > footer { display: grid; gap: 8px; padding: 14px 16px }
aside > header { border-bottom: 1px solid var(--rule) }
aside > footer { grid-auto-flow: column; border-top: 1px solid var(--rule) }

/* In a font that's too wide for this row, the chart's name wraps and the buttons stay put. */
aside > header > .row { flex-wrap: nowrap }
aside > header > .row > button { flex: none }
aside .row { --gap: 6px }
.chart-name { color: var(--muted-foreground); font-size: 0.8125rem }
h1 { margin: 0; font-size: 1.6rem; font-weight: 600 }

/* The worksheet and the debrief both go through the same numbered jobs. */
.panel-body { display: grid; align-content: start; gap: 20px; padding: 16px; overflow-y: auto; counter-reset: job }
.panel-body :is(h2, p) { margin: 0 }
.panel-body section { display: grid; gap: 8px; counter-increment: job }
.panel-body section > p { color: var(--muted-foreground); line-height: 1.4 }
.panel-body section > .progress { color: var(--foreground) }
.panel-body section > .remark { color: var(--tip-text) }
.panel-body h2 { display: flex; align-items: center; gap: 8px; font-size: 1.1rem; font-weight: 600 }

.panel-body h2::before {
  content: counter(job);
  display: grid;
  place-content: center;
  width: 1.4rem;
  height: 1.4rem;
  border: 1px solid var(--primary);
  border-radius: 50%;
  color: var(--primary-text);
  font: 600 0.75rem var(--font-sans);
}

/* On a narrow screen, the side panel's header goes above the chart and the rest of it below. */
@media (max-width: 860px) {
  .desk { grid-template-columns: minmax(0, 1fr); align-content: start; height: auto; min-height: 100dvh }
  aside { display: contents }
  aside > header { order: -1; display: flex; flex-wrap: wrap; justify-content: space-between; gap: 4px 12px; padding: 8px 12px }
  aside > * { background: var(--well) }
  h1 { font-size: 1.25rem }

  main {
    grid-template: "toolbar" auto "chart" clamp(16rem, 100vw, 100dvh - 17rem) "tools" auto "advice" auto / minmax(0, 1fr);
    padding: 8px;
  }
}
