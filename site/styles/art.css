/* The chairs. Widths here are in the drawings' millimeters. */

.wood-pine { --wood: #ecc98b; }
.wood-cherry { --wood: #bd6545; }
.wood-beech { --wood: #dda468; }
.wood-walnut { --wood: #82583c; }
.wood-oak { --wood: #b98a48; }

[data-tint="mother"] { --wood: var(--mother); }
[data-tint="father"] { --wood: var(--father); }
[data-tint="mutant"] { --wood: var(--mutant); }
[data-tint="strained"] { --wood: var(--strained); }
[data-tint="creaking"] { --wood: var(--creaking); }
[data-tint="chosen"] { --wood: #fff6d8; }

.shadow { fill: rgb(70 40 10 / 0.16); }

.chair {
  stroke: var(--ink);
  stroke-width: 6;
  stroke-linejoin: round;
  stroke-linecap: round;

  .body { fill: var(--wood); }
  .edge { fill: color-mix(in oklab, var(--wood) 84%, #3a1c08); }
  .face { fill: color-mix(in oklab, var(--wood) 88%, white); stroke-width: 4; }
  .grain { fill: none; stroke: var(--grain, rgb(70 35 10 / 0.2)); stroke-width: 5; }
  .glint { fill: none; stroke: white; stroke-opacity: var(--gloss); }
  .tail { fill: none; stroke: color-mix(in oklab, var(--wood) 75%, #3a1c08); stroke-width: 12; }
  .leaf { fill: #7fae4e; stroke-width: 4; }
}

.shine-0 { --gloss: 0.12; }
.shine-1 { --gloss: 0.4; --grain: rgb(255 255 255 / 0.35); }
.shine-2 { --gloss: 0.65; --grain: rgb(255 255 255 / 0.6); }
.shine-3 { --gloss: 0.95; --grain: rgb(255 255 255 / 0.9); }

.chair-face {
  .white { fill: #fffdf6; }
  .pupil { fill: var(--ink); stroke: none; }
  .spark { fill: white; stroke: none; }
  .lid { fill: #d9b88c; }
  .line { fill: none; stroke-width: 7; }
}

@media (prefers-reduced-motion: no-preference) {
  [data-mood="calm"] .eye { animation: blink 5.3s var(--phase, 0s) infinite; }
}

@keyframes blink {
  0%, 94%, 100% { scale: 1 1; }
  97% { scale: 1 0.1; }
}

/* The customers. */

.complexion-0 { --skin: #f6cfae; --hair: #a8552b; }
.complexion-1 { --skin: #eabb94; --hair: #d9d4cc; }
.complexion-2 { --skin: #c68d5e; --hair: #33241c; }
.complexion-3 { --skin: #93603e; --hair: #241a16; }

.person {
  stroke: var(--ink);
  stroke-width: 7;
  stroke-linejoin: round;
  stroke-linecap: round;

  .coat { fill: hsl(var(--hue) 42% 52%); }
  .trousers { fill: hsl(var(--hue) 18% 36%); }
  .boot { fill: #43302a; }
  .skin { fill: var(--skin); }
  .hair { fill: var(--hair); }
  .hat { fill: hsl(var(--hue) 30% 36%); }
  .dot { fill: var(--ink); stroke: none; }
  .line { fill: none; }
  .cheek { fill: #e5483a; opacity: 0.2; stroke: none; }
  .cheek.flushed { opacity: 0.75; }
}

.likeness-in-round { flex: none; width: 52px; height: 52px; border-radius: 50%; background: hsl(var(--hue) 45% 88%); }
