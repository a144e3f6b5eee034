/* The shop floor, and the trial sitting on it. */

.shop-floor {
  display: grid;
  grid-template-columns: minmax(0, 1fr) 370px;
  grid-template-rows: minmax(440px, min(100dvh - 275px, 760px)) auto;
  gap: 8px 14px;

  > .chair-picker { grid-area: 2 / 1; }
  > .empty { grid-column: 1 / -1; }
}

.showroom {
  display: grid;
  grid-template-rows: minmax(0, 1fr) auto;
  overflow: hidden;
  border: 2px solid var(--ink);
  border-radius: 16px;
}

/* Striped wallpaper, a skirting board, and floorboards. */
.scene {
  position: relative;
  overflow: hidden;
  background:
    linear-gradient(transparent 49%, var(--ink) 0 calc(49% + 2px), #f3e6cd 0 53%, var(--ink) 0 calc(53% + 2px), transparent 0),
    repeating-linear-gradient(#d9b382 0 30px, #c79e6b 0 32px) bottom / 100% 47% no-repeat,
    repeating-linear-gradient(90deg, #dfe9d6 0 34px, #d3e0c8 0 68px);
}

.stage {
  position: absolute;
  inset: 0;
  width: 100%;
  height: 100%;
  overflow: visible;

  .rug { fill: #f4ead7; stroke: var(--ink); stroke-width: 6; }
  .rug-border { fill: none; stroke: #c0714f; stroke-width: 12; stroke-dasharray: 40 22; }
  .stance { stroke-width: 6; }
  .stream { fill: none; stroke: #1668d8; stroke-linecap: round; stroke-dasharray: 1 47; }
  text { paint-order: stroke; stroke: var(--paper); stroke-width: 12; stroke-linejoin: round; text-anchor: middle; }
}

.stance { fill: rgb(80 160 100 / 0.28); stroke: var(--green); stroke-linejoin: round; }

.plumb, .floor-plan { --weight: #f1c64f; }
.plumb.outside, .floor-plan.outside { --weight: var(--creaking); }
.plumb .string { stroke: var(--ink); stroke-width: 4; }
.plumb.outside .string { display: none; }
.plumb .bob { fill: var(--weight); stroke: var(--ink); stroke-width: 6; stroke-linejoin: round; }

.creak {
  path { fill: #ffe14d; stroke: #b3261a; stroke-width: 6; stroke-linejoin: round; }
  .pointer { stroke-width: 4; }
  text { fill: #b3261a; font: italic 700 96px var(--font-heading); }
}

.floor-plan {
  position: absolute;
  top: 10px;
  left: 10px;
  width: 170px;
  text-align: center;
  margin: 0;
  padding: 6px 8px 8px;
  border: 1px solid var(--rule);
  border-radius: 12px;
  background: var(--paper);

  svg { width: 100%; }
  svg * { vector-effect: non-scaling-stroke; stroke-width: 1.5; }
  .foot { fill: #1668d8; }
  .load { fill: white; font-weight: 700; text-anchor: middle; dominant-baseline: central; }
  small { display: block; color: #12509f; font-size: 0.8em; line-height: 1.2; }
  .trail { fill: none; stroke: var(--ink); }
  .weight { fill: var(--weight); stroke: var(--ink); }
  figcaption { margin: 0; color: inherit; font-size: 0.8rem; line-height: 1.2; text-wrap: balance; }
}

.controls {
  display: flex;
  flex-wrap: wrap;
  align-items: center;
  gap: 6px 18px;
  padding: 8px 12px;
  border-top: 2px solid var(--ink);
  background: var(--paper);

  label { display: flex; align-items: center; gap: 8px; margin: 0; font-size: 0.88rem; }
  label:has([type="range"]) { flex: 1 1 130px; }
  [type="range"] { flex: 1; min-width: 0; }
}

@media (prefers-reduced-motion: no-preference) {
  .stream { animation: stream 0.7s linear infinite; }
  .trembling { animation: tremble 0.09s 8 alternate; }
}

@keyframes stream {
  to { stroke-dashoffset: -48; }
}

@keyframes tremble {
  to { translate: 7px 0; }
}

@media (width < 960px) {
  .shop-floor { grid-template: auto 480px auto / minmax(0, 1fr); }
  .shop-floor > .chair-picker { grid-area: 1 / 1; }
  .floor-plan { top: 6px; left: 6px; width: 98px; padding: 4px; }
  .floor-plan figcaption { font-size: 0.72rem; }
}

/* The verdict. */

.verdict {
  grid-area: 1 / 2 / 3;
  overflow-y: auto;
  contain: size;

  > * { flex: none; }
  header { display: flex; align-items: center; gap: 12px; }
  header p { font-style: italic; line-height: 1.25; }
  h3 { font-size: 1.1rem; }
  h3 + p { font-size: 0.82rem; }

  /* Sell can appear just as Polish or Oil is pressed, and a sale is for good. So it keeps out of
     their column, where a second press would land. */
  .primary { height: auto; min-height: 32px; margin-inline-end: 100px; padding-block: 4px; line-height: 1.2; white-space: normal; }
}

.speech {
  position: relative;
  padding: 10px 12px;
  border: 2px solid var(--ink);
  border-radius: 14px;
  background: white;
}

.speech::before {
  content: "";
  position: absolute;
  top: -8px;
  left: 18px;
  width: 12px;
  height: 12px;
  border: solid var(--ink);
  border-width: 2px 0 0 2px;
  background: white;
  rotate: 45deg;
}

.gripes {
  margin: 0;
  padding-left: 18px;
  font-size: 0.92rem;
  line-height: 1.3;

  li { margin: 4px 0 0; list-style: circle; }
  .serious { color: #a3271b; list-style: disc; }
}

.opinion {
  display: flex;
  align-items: center;
  gap: 8px;
  padding-bottom: 10px;
  border-bottom: 1px solid var(--rule);

  > svg { flex: none; color: #c2455f; }
  p { flex: 1; font-size: 0.88rem; line-height: 1.25; }
}

.joints {
  display: grid;
  grid-template-columns: auto 1fr auto auto;
  gap: 4px 8px;
  margin: 0;
  padding: 0;
  font-size: 0.88rem;

  li { display: grid; grid-column: 1 / -1; grid-template-columns: subgrid; align-items: center; margin: 0; }
  b { text-align: right; }
  button { width: 76px; }
}

/* The mark in the middle of a gauge is where creaking starts. */
.gauge {
  position: relative;
  height: 10px;
  border-radius: 5px;
  background: var(--linen);

  span { display: block; height: 100%; border-radius: 5px; background: var(--wood, #6aa57c); transition: width 0.4s; }
}

.gauge::after { content: ""; position: absolute; inset: -3px auto -3px 50%; border-left: 2px solid var(--ink); }

dialog.send-off {
  text-align: center;

  h2 { margin: 12px 0 4px; font-size: 1.5rem; }
  footer { justify-content: center; }
}

.keepsake { width: 100%; height: 300px; border-radius: 12px; background: var(--linen); }

@media (width < 960px) {
  .verdict { grid-area: 3 / 1; contain: none; }
}
