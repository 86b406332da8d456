@import "stet/look";

@palette { color: #b13f2b; gray: warm }

:root {
  --font-heading: "Iowan Old Style", "Palatino Linotype", Palatino, Georgia, serif;
  --radius: 10px;
  --paper: #f5edda;
  --sheet: #fffbf0;
  --edge: #dccfb0;
  --ink: #33291f;
  --faint: #6b5d49;
  --truth: #c2185b;
  --gold: #e5a823;
  --leaf: #3c7032;
}

h2, h3 { margin: 0; font-family: var(--font-heading); letter-spacing: 0; }
body { background: var(--paper); color: var(--ink); }

/* The frame */

.app {
  display: grid;
  grid-template-rows: auto 1fr;
  gap: 10px;
  max-width: 1680px;
  min-height: min(100dvh, 75vw, 1200px);
  margin: 0 auto;
  padding: 10px 16px 14px;
  background: none;
  color: inherit;
}

.masthead { display: flex; flex-wrap: wrap; align-items: center; gap: 6px 20px; }
.masthead h1 { margin: 0; font-size: 1.55rem; letter-spacing: 0; }
.lanes { gap: 4px; margin: 0; padding: 2px; border: 0; box-shadow: none; }

.lanes [role="tab"] {
  justify-content: center;
  width: 42px;
  height: 38px;
  padding: 0;
  border: 1px solid var(--edge);
  border-radius: 8px;
  background: var(--sheet);
  box-shadow: none;
  color: var(--ink);
  font: 700 1rem/1 var(--font-heading);
}

.lanes [role="tab"]::after { display: none; }
.lanes [role="tab"] > span { display: grid; place-content: center; gap: 3px; width: 100%; height: 100%; }
.lanes [aria-selected="true"] { border-color: var(--ink); background: var(--ink); color: var(--sheet); }
.pips { display: flex; gap: 3px; }
.pips i { width: 6px; height: 6px; border-radius: 50%; background: rgb(160 145 115 / 0.4); }
.pips .won { background: var(--gold); }
.tools { display: flex; margin-left: auto; }

main { display: grid; }

.lane {
  display: grid;
  margin: 0;
  padding: 0;
  grid-template:
    "stage panel" minmax(280px, 1fr)
    "transport panel" auto
    "benches panel" auto / minmax(0, 1fr) 320px;
  gap: 8px 12px;
}

/* The stage */

.stage {
  grid-area: stage;
  container-type: size;
  position: relative;
  overflow: hidden;
  border: 1px solid var(--edge);
  border-radius: var(--radius);
}

.stage canvas { position: absolute; inset: 0; width: 100%; height: 100%; }

.transport { grid-area: transport; display: flex; align-items: center; gap: 8px; }
.transport input { flex: 1; min-width: 60px; }
.roll { min-width: 9.5rem; font-size: 1rem; font-weight: 600; }
.clock { min-width: 3.2em; color: var(--faint); text-align: end; white-space: nowrap; }

.legend {
  position: absolute;
  inset: 10px auto auto 12px;
  display: flex;
  flex-wrap: wrap;
  gap: 0 18px;
  margin: 0;
  padding: 0;
  font-size: 0.85rem;
  list-style: none;
  animation: appear 0.6s 1s both;
}

.legend li { margin: 0; }
.legend li::before { content: ""; display: inline-block; width: 22px; margin: 0 6px 4px 0; }
.legend .path { color: var(--truth); font-weight: 600; }
.legend .path::before { border-top: 3px solid; }
.legend .level::before { border-top: 2px dashed; }

@keyframes appear { from { opacity: 0; } }

.gauges {
  position: absolute;
  inset: auto 0 0;
  display: flex;
  flex-wrap: wrap;
  align-items: center;
  gap: 4px 16px;
  padding: 7px 14px;
  background: #3d2e21;
  color: #fff8e7;
  font-variant-numeric: tabular-nums;
  visibility: hidden;
  translate: 0 100%;
  transition: translate 0.6s, visibility 0.6s;
}

.gauges.shown { visibility: visible; translate: 0; }
.gauges dl { display: grid; flex: 1 1 480px; grid-template-columns: 6fr 7fr 6fr 5fr 4fr; column-gap: 6px; margin: 0; }
.gauges dt { color: #dcc9a8; font-size: 0.75rem; font-weight: 400; }
.gauges dd { margin: 0; font-weight: 600; white-space: nowrap; }
.gauges .true dd { color: #ff9ec6; }

.energy { flex: 1 1 340px; }
.energy .height { --color: #ff9ec6; }
.energy .travel { --color: #7fcbe6; }
.energy .spin { --color: #ffc533; }
.energy .lost, .energy .bar { --color: #84715c; }
.energy .bar { display: flex; height: 11px; overflow: hidden; border-radius: 6px; }
.energy .bar, .energy span { background: var(--color); }
.energy ul { display: grid; grid-template-columns: repeat(4, 1fr); margin: 4px 0 0; padding: 0; list-style: none; }
.energy li { margin: 0; font-size: 0.75rem; white-space: nowrap; }
.energy li::before { content: "● " / ""; color: var(--color); }

/* The bubble keeps its place over the farmer, whose size is set in scene/farmer.stet. */
.remark {
  --size: min(100cqh / 430, 100cqw / 760);
  position: absolute;
  bottom: calc(var(--size) * 222);
  left: calc(var(--size) * 22);
  max-width: max(calc(var(--size) * 230), 170px);
  margin: 0;
  padding: 0.45em 0.8em;
  border-radius: 14px;
  background: #fffdf5;
  font: italic max(calc(var(--size) * 17), 13px) / 1.25 var(--font-heading);
  filter: drop-shadow(0 2px 2px rgb(40 50 20 / 0.35));
  animation: appear 0.25s both;
}

.remark::after {
  content: "";
  position: absolute;
  top: calc(100% - 1px);
  left: calc(var(--size) * 52);
  width: 18px;
  height: 14px;
  background: inherit;
  clip-path: polygon(0 0, 100% 0, 85% 100%);
}

/* The benches */

.benches { grid-area: benches; display: grid; grid-template-columns: 1fr 1fr; gap: 8px; }

.bench {
  overflow: hidden;
  border: 1px solid var(--edge);
  border-radius: var(--radius);
  background: var(--sheet);
}

.bench header { display: flex; align-items: center; justify-content: space-between; padding: 4px 6px 4px 12px; }
.bench h2 { font-size: 1.05rem; }
.stepper { display: flex; align-items: center; gap: 4px; color: var(--faint); font-size: 0.8rem; }
.stepper span { margin-right: 4px; }

.board { position: relative; container-type: inline-size; user-select: none; }
.board svg { display: block; width: 100%; height: auto; }
.board text { fill: var(--faint); font-size: 11px; text-anchor: middle; }
.board polyline { fill: none; stroke-linecap: round; stroke-linejoin: round; }
.board .column { fill: #f6ecd0; }
.board .footing { fill: #efe4c8; }
.board .forbidden { fill: rgb(177 63 43 / 0.1); }
.board .limit { stroke: #8d4a3c; stroke-dasharray: 4 4; }
.board .warning { fill: #8d3a2a; font-style: italic; text-anchor: end; }
.board .rule { stroke: rgb(51 41 31 / 0.09); }
.board .scale { text-anchor: end; }
.board .setting { fill: var(--ink); font-size: 12px; }
.board .setting.selected { font-weight: 700; }
.board .rail { stroke: #2f3a44; stroke-width: 3.5; }
.board .center { stroke: var(--truth); stroke-width: 2; }
.board .center-label { fill: var(--truth); font-weight: 600; text-anchor: start; }
.board .hub { fill: var(--truth); stroke: white; stroke-width: 1.5; }
.board .shadow { fill: rgb(200 64 46 / 0.28); stroke: #b13f2b; }
.board .ribbon { fill: #2563b8; stroke: #2563b8; stroke-width: 2; }
.board .ribbon .stem { stroke-width: 1; }
.board .ribbon text { fill: white; stroke: none; font-weight: 700; }
.board .ribbon.low circle { fill: white; }
.board .ribbon.low text { fill: #2563b8; }

/* A handle is larger than it looks, so that a finger can find it. */
.handle, .twin {
  position: absolute;
  display: grid;
  place-items: center;
  width: 38px;
  height: 38px;
  outline: none;
  cursor: ns-resize;
  touch-action: none;
}

.handle { translate: -50% -50%; }

.handle::before, .twin::before {
  content: "";
  width: 15px;
  height: 15px;
  box-sizing: border-box;
  border: 2px solid #4a3612;
  border-radius: 50%;
  background: #ffc533;
  transition: scale 0.1s;
}

.handle:hover::before, .handle:hover .twin::before { scale: 1.25; }
.handle:focus-visible::before { outline: 2px solid #2563b8; outline-offset: 2px; }
.fixed, .fixed .twin { cursor: not-allowed; }
.handle.fixed::before, .handle.fixed .twin::before { border-color: #565a57; border-radius: 2px; background: #c3c5c1; scale: 1; }

/* The lathe is beside the picture where there's room, and always next to the benches. */

.lane:has(.lathe) {
  grid-template:
    "stage lathe panel" minmax(min-content, 1fr)
    "transport transport panel" auto
    "benches benches panel" auto / minmax(0, 1fr) min(32vw, 560px) 320px;
}

.lathe { grid-area: lathe; display: flex; flex-direction: column; scroll-margin: 8px; }
.lathe header { gap: 8px; }
.lathe h2, .lathe header button { flex: none; }
.lathe .stepper { margin-left: auto; }

/* A long name wraps on a phone, and that mustn't move the board from under a finger. */
.lathe .stepper span { display: flex; align-items: center; height: 0; line-height: 1.1; text-align: end; }

.lathe .board { width: 100%; max-width: 560px; margin: auto; }
.lathe polygon { fill: #e9d5a6; stroke: #8a6a3a; stroke-linejoin: round; }
.lathe .axle { stroke: #8a6a3a; stroke-width: 0.6; stroke-dasharray: 7 4; }
.lathe .chuck { fill: #2f3a44; }
.lathe .measure { stroke: #8a6a3a; stroke-width: 0.6; }
.lathe .measure.selected { stroke: var(--primary); stroke-width: 1.6; }
.lathe .handle { place-content: center; }
.lathe .handle[aria-orientation="horizontal"] { cursor: ew-resize; }

.wood { display: grid; grid-template: auto auto / 1fr auto; grid-auto-flow: column; padding: 2px 6px 4px 12px; }
.wood p { margin: 0; color: var(--faint); font-size: 0.8rem; line-height: 1.4; }
.wood > button { grid-row: span 2; align-self: center; }
.wood b { color: var(--ink); }
.wood .stop { min-height: 1.4em; color: #8d2d1d; font-weight: 600; }

.sizes { display: grid; grid-template-columns: repeat(6, 1fr); background: #efe4c8; }
.sizes button { display: grid; justify-items: center; gap: 0; padding: 4px 0; border-radius: 0; line-height: 1.25; outline-offset: -2px; }
.sizes small { color: var(--faint); font-size: 0.75rem; }
.sizes [aria-pressed="true"] { background: var(--edge); }

/* The panel */

.panel { grid-area: panel; display: flex; flex-direction: column; gap: 8px; font-size: 0.875rem; line-height: 1.4; }

.panel > section {
  display: flex;
  flex-direction: column;
  gap: 7px;
  padding: 10px 14px;
  border: 1px solid var(--edge);
  border-radius: var(--radius);
  background: var(--sheet);
}

.panel p { margin: 0; }
.panel h3 { display: flex; align-items: baseline; justify-content: space-between; font-size: 1.05rem; }
.panel small, .rollers p { color: var(--faint); font: 0.8rem var(--font-sans); }

.goals h2 { font-size: 1.3rem; }
.story { min-height: 6.6rem; }
.verdict { padding: 7px 10px; border-radius: 8px; background: #f9e3da; animation: appear 0.4s; }
.verdict h3 { color: #8d2d1d; }
.verdict.won { background: #e6f0d2; }
.verdict.won h3, .verdict .link { color: var(--leaf); }
.verdict .link { display: inline-flex; align-items: center; gap: 4px; margin-top: 3px; font-weight: 600; }

.posts, .rosettes ul { display: grid; gap: 4px; margin: 0; padding: 0; list-style: none; }
.posts li, .rosettes li { display: flex; align-items: center; gap: 8px; margin: 0; }
.posts b { margin-left: auto; white-space: nowrap; }

.disk {
  display: grid;
  flex: none;
  place-items: center;
  width: 21px;
  height: 21px;
  border: 1.5px solid #5a4630;
  border-radius: 50%;
  font: 700 0.8rem/1 var(--font-heading);
  transition: background 0.2s;
}

.scored .disk { background: #ffc533; }

.rosettes li { color: var(--faint); }
.rosettes b { width: 3.1em; }
.rosettes svg { width: 21px; height: 21px; color: #b9aa8a; }
.rosettes .won { color: var(--ink); }
.rosettes .won svg { color: #a8321e; fill: #ffc533; animation: pin 0.6s; }

@keyframes pin { 40% { scale: 1.6; rotate: -12deg; } }

.panel .rollers { flex: 1; }
.rollers polygon { fill: #e9d5a6; stroke: #8a6a3a; stroke-linejoin: round; vector-effect: non-scaling-stroke; }
.choices { display: grid; grid-template-columns: repeat(6, 1fr); gap: 2px; }
.choices button { position: relative; padding: 5px 3px; border: 1px solid transparent; border-radius: 8px; }
.choices button:hover { background: var(--paper); }
.choices button > svg { display: block; width: 100%; height: 32px; }
.choices .pencil { position: absolute; top: 0; right: 1px; font-size: 0.75rem; line-height: 1; }
.choices [aria-pressed="true"] { border-color: var(--primary); background: var(--paper); }
.choices [aria-pressed="true"] polygon { fill: #d0503a; stroke: #8d2d1d; }

.end-view { display: flex; flex: 1; flex-direction: column; gap: 4px; margin: 0; text-align: center; }
.end-view svg { flex: 1 1 64px; width: 100%; height: 64px; }
.end-view figcaption { margin: 0; color: var(--ink); font-size: 0.8rem; }
.end-view .axle { stroke: #8a6a3a; stroke-dasharray: 7 4; }
.end-view .post { fill: #2f3a44; }
.end-view .radius { stroke: var(--truth); stroke-width: 3; }

/* The notice with a button holds a link, which has no spaces to break at and needs all the width. */

.toast:has(button:not(.toast-dismiss)) { display: grid; grid-template-columns: 1fr auto; gap: 4px; overflow-wrap: anywhere; }
.toast button:not(.toast-dismiss) { grid-area: 2 / 1; justify-self: start; }

/* The help */

.help { width: min(36rem, 100vw - 2rem); max-width: none; background: var(--sheet); }
.help h2 { margin-bottom: 1rem; font-size: 1.5rem; outline: none; }
.help h3 { margin: 0.9rem 0 0.3rem; font-size: 1.1rem; }
.help ul { padding-left: 1.2rem; }

/* Smaller screens */

@media (max-width: 1200px) {
  .lane:has(.lathe) {
    grid-template:
      "stage panel" minmax(280px, 1fr)
      "transport panel" auto
      "benches panel" auto
      "lathe panel" auto / minmax(0, 1fr) 320px;
  }
}

@media (max-width: 1020px) {
  .app { padding: 8px; }
  .lanes { flex: 1 0 100%; order: 1; }
  .lanes [role="tab"] { flex: 1; width: auto; min-width: 0; }

  .lane {
    grid-template:
      "stage stage" auto
      "transport transport" auto
      "benches benches" auto
      "goals rollers" auto
      "rosettes rollers" auto / minmax(0, 1fr) minmax(0, 1fr);
    align-content: start;
    gap: 8px;
  }

  .lane:has(.lathe) {
    grid-template:
      "stage stage" "transport transport" "benches benches" "lathe lathe" "goals rollers" "rosettes rollers"
      / minmax(0, 1fr) minmax(0, 1fr);
  }

  .lathe { scroll-margin-top: 96px; }
  .stage { height: clamp(290px, min(56vw, 72dvh), 480px); }
  .stage canvas { scroll-margin: 8px; }
  .transport { position: sticky; top: 0; z-index: 1; padding: 4px 0; background: var(--paper); }
  .panel { display: contents; }
  .goals { grid-area: goals; }
  .rosettes { grid-area: rosettes; }
  .rollers { grid-area: rollers; }
  .end-view svg { flex-basis: 110px; }
}

@media (max-width: 640px) {
  .masthead { gap: 4px; }
  .masthead h1 { flex: 1 0 100%; font-size: 1.4rem; text-align: center; }
  .tools { flex: 1; justify-content: space-around; }
  .lane { grid-template: "stage" "transport" "goals" "benches" "rollers" "rosettes" / minmax(0, 1fr); }
  .lane:has(.lathe) { grid-template: "stage" "transport" "goals" "benches" "lathe" "rollers" "rosettes" / minmax(0, 1fr); }
  .benches { grid-template-columns: minmax(0, 1fr); }
  .transport { flex-wrap: wrap; gap: 4px 8px; }
  .transport input { order: 1; flex-basis: 45%; }
  .transport .clock, .transport > .ghost { order: 1; }
  .transport .segmented { margin-left: auto; }
  .roll { min-width: 8.4rem; }
  .story { min-height: 5.2rem; }
  .board text { font-size: 13px; }
  .board .setting { font-size: 14px; }
}

@container (max-width: 640px) {
  .remark { bottom: 8px; left: calc(var(--size) * 205); max-width: 70%; }
  .remark::after { inset: 3px calc(100% - 1px) auto auto; clip-path: polygon(0 0, 100% 30%, 100% 100%); }
  .legend { font-size: 0.75rem; }
  .gauges { padding: 5px 8px; font-size: min(0.78rem, 3.3cqw); line-height: 1.25; }
  .gauges dl { grid-template-columns: 6.6fr 8.8fr 7.2fr 5.6fr 4.4fr; }
  .gauges dt, .energy li { font-size: min(0.68rem, 3cqw); white-space: nowrap; }
  .energy .bar { height: 7px; }
}

@media (prefers-reduced-motion: reduce) {
  .legend, .remark, .verdict, .rosettes .won svg { animation: none; }
  .gauges { transition: none; }
}
