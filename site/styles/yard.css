/* The yard and its herd. */

.yard {
  position: relative;
  display: flex;
  flex-direction: column;
  overflow: hidden;
  border: 2px solid var(--ink);
  border-radius: 16px;
  background:
    radial-gradient(circle at 20% 30%, #d3b070 1.5px, transparent 2px) 0 0 / 53px 41px,
    radial-gradient(circle at 70% 60%, #fbeec9 2px, transparent 2.5px) 0 0 / 37px 59px,
    linear-gradient(#e3c68c, #f0dba9 30%);
}

.yard:only-child { grid-column: 1 / -1; }

.backdrop {
  width: 100%;
  min-height: 96px;
  border-bottom: 2px solid var(--ink);

  .outlined { stroke: var(--ink); stroke-width: 2; stroke-linejoin: round; }
  .sign { font: italic 600 20px var(--font-heading); fill: var(--ink); text-anchor: middle; }
}

/* `size_that_fits` in yard.stet counts on the room that this leaves, and on the swings below. */
.herd {
  display: flex;
  flex: 1;
  flex-wrap: wrap;
  align-content: center;
  justify-content: space-evenly;
  margin: -36px 0 0;
  min-height: 260px;
  padding: 0 5% 10px;
  list-style: none;

  li { width: 19%; margin: 0; }
}

.crowded .grazer svg { width: 80%; }

.grazer {
  display: flex;
  flex-direction: column;
  align-items: center;
  width: 100%;
  padding: 0;
  background: none;

  svg { width: 100%; height: auto; overflow: visible; }
  .grow { transition: scale 1.2s; }
}

.tag {
  position: relative;
  display: grid;
  max-width: calc(100% - 2px);
  padding: 2px 8px 3px;
  border-radius: 8px;
  background: rgb(255 250 240 / 0.75);
  line-height: 1.2;
  text-align: center;

  small { color: inherit; font-size: 0.78rem; }
}

.grazer:hover .tag { background: var(--paper); }
.grazer[aria-pressed="true"] .tag { background: var(--green); color: white; }
.grazer[aria-pressed="true"] .shadow { fill: rgb(255 255 255 / 0.55); stroke: var(--green); stroke-width: 12; }

.sawdust {
  fill: #fbeec9;
  stroke: #c49a52;
  stroke-width: 7;
  stroke-linecap: round;

  .shavings { fill: none; }
}

.yard footer {
  display: flex;
  align-items: center;
  justify-content: space-between;
  gap: 16px;
  padding: 8px 14px;
  border-top: 2px solid var(--ink);
  background: var(--paper);

  p { flex: none; margin: 0; font-size: 0.85rem; }
  .advice { flex: 1; font: italic 1.08rem / 1.25 var(--font-heading); }
}

/* In each round a chair ambles to its heap, dips to eat, and ambles back. */
@media (prefers-reduced-motion: no-preference) {
  .grazer svg { --ahead: -1; }
  .grazer svg.facing-right { --ahead: 1; }

  [data-gait="walking"] {
    animation: roam 16s var(--phase) ease-in-out infinite;

    .graze { animation: graze 16s var(--phase) ease-in-out infinite; transform-origin: calc(var(--ahead) * 220px) 40px; }
    .step { animation: step 16s var(--phase) linear infinite; }
  }

  [data-gait="rocking"] .step { animation: rock 2.6s var(--phase) ease-in-out infinite alternate; transform-origin: 0 -300px; }
  [data-gait="fallen"] .step { animation: rock 0.9s var(--phase) ease-in-out infinite alternate; }
  .clouds { animation: drift 60s linear infinite alternate; }
}

@keyframes roam {
  0%, 10%, 86%, 100% { translate: calc(var(--ahead) * -70px) -20px; }
  26%, 70% { translate: calc(var(--ahead) * 40px) 10px; }
}

@keyframes graze {
  0%, 30%, 62%, 100% { rotate: 0deg; }
  35%, 41%, 47%, 53% { rotate: calc(var(--ahead) * 17deg); }
  38%, 44%, 50%, 56% { rotate: calc(var(--ahead) * 12deg); }
}

@keyframes step {
  0%, 10%, 26%, 70%, 86%, 100% { rotate: 0deg; translate: 0 0; }
  12%, 16%, 20%, 24%, 72%, 76%, 80%, 84% { rotate: 3deg; translate: 0 -16px; }
  14%, 18%, 22%, 74%, 78%, 82% { rotate: -3deg; translate: 0 0; }
}

@keyframes rock {
  from { rotate: -4deg; }
  to { rotate: 4deg; }
}

@keyframes drift {
  to { translate: 120px 0; }
}

@media (width < 640px) {
  .herd { margin-top: -24px; }
  .herd li { width: 32%; }
  .herd .grazer svg { width: 84%; }
}
