@import "stet/look";

@palette { color: #e0a94a; gray: cool }

:root {
  --font-heading: "Iowan Old Style", "Palatino Linotype", Palatino, Georgia, "Liberation Serif", serif;
  --radius: 8px;

  /* The chart is always ink on paper. */
  --paper: #faf6ea;
  --ink: #27343b;
  --graphite: #3b4248;
  --pencil: #0b7a6b;
  --fault: #c21f4a;
  --below: #1b62b3;
  --above: #b4500a;

  /* The desk round it is always dark. */
  --desk: #1b2b33;
  --well: #121e24;
  --rule: #ffffff1c;
  --good: #8fdcb0;
  --bad: #ff9fb0;
}

.desk {
  display: grid;
  grid-template-columns: minmax(0, 1fr) 20rem;
  height: 100dvh;
  background: var(--desk);
}

main {
  display: grid;
  grid-template: auto minmax(0, 1fr) auto / minmax(0, 1fr);
  gap: 8px;
  min-height: 0;
  padding: 12px 16px 4px;
}
