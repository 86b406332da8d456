@import "stet/look";

@palette { color: #b13f2b; gray: warm }

:root {
  --font-heading: "Iowan Old Style", "Palatino Linotype", Palatino, Georgia, serif;
  --radius: 10px;
  --paper: #f5edda;
  --sheet: #fffbf0;
  --edge: #dccfb0;
  --ink: #33291f;
  --faint: #6b5d49;
  --truth: #c2185b;
  --gold: #e5a823;
  --leaf: #3c7032;
}

body { background: var(--paper); color: var(--ink); }

/* The frame */

.app {
  display: grid;
  grid-template-rows: auto 1fr;
  gap: 10px;
  max-width: 1680px;
  min-height: 100dvh;
  margin: 0 auto;
  padding: 10px 16px 14px;
  background: none;
  color: inherit;
}

.masthead { display: flex; flex-wrap: wrap; align-items: center; gap: 6px 20px; }
.masthead h1 { margin: 0; font-size: 1.55rem; letter-spacing: 0; }

main {
  display: grid;
  grid-template:
    "stage panel" minmax(340px, 1fr)
    "transport panel" auto
    "benches panel" auto / minmax(0, 1fr) 320px;
  gap: 8px 12px;
}

/* The stage */

.stage {
  grid-area: stage;
  position: relative;
  overflow: hidden;
  border: 1px solid var(--edge);
  border-radius: var(--radius);
}

.stage canvas { position: absolute; inset: 0; width: 100%; height: 100%; }

.transport { grid-area: transport; display: flex; align-items: center; gap: 8px; }
.transport input { flex: 1; min-width: 60px; }
.roll { min-width: 9.5rem; font-size: 1rem; font-weight: 600; }
.clock { min-width: 3.2em; color: var(--faint); text-align: end; white-space: nowrap; }
