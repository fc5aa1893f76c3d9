@import "stet/look";

@palette { color: #e0a94a; gray: cool }

:root {
  --font-heading: "Iowan Old Style", "Palatino Linotype", Palatino, Georgia, "Liberation Serif", serif;
  --radius: 8px;

  /* The chart is always ink on paper, and the desk round it is always dark. */
  --paper: #faf6ea;
  --ink: #27343b;
  --desk: #16232a;
}

body { background: var(--desk) }

.desk {
  display: grid;
  grid-template-rows: auto minmax(0, 1fr);
  height: 100dvh;
}

main { display: grid }
