/* The dialog for pairing, and the birth that follows. */

dialog.pairing {
  width: min(860px, 100vw - 24px);
  max-width: none;

  h2 { font-size: 1.5rem; }
  h2, hgroup { margin: 0; }
  .chair-picker, .birth { margin-top: 12px; }
  footer { align-items: center; }
  footer p { flex: 1 1 240px; margin: 0; font-size: 0.88rem; }
  figure { margin: 0; }
}

/* The buttons stay in view while the rest scrolls, and what has the focus stays clear of them. It
   hangs from the top, so that the picks don't move under the pointer as the odds change length. */
dialog.courting {
  --top: max(16px, 50dvh - 400px);
  max-height: calc(100dvh - var(--top) - 16px);
  margin-top: var(--top);
  padding-bottom: 0;
  scroll-padding-bottom: 130px;

  footer {
    position: sticky;
    bottom: 0;
    margin-top: 0;
    padding-block: 10px 14px;
    border-top: 1px solid var(--rule);
    background: var(--paper);
  }
}

.courtship { display: grid; grid-template-columns: minmax(0, 1fr) 200px; gap: 18px; }

.picks {
  display: grid;
  grid-template-columns: 1fr 78px 1fr;
  align-items: center;
  gap: 6px;
  text-align: center;

  > b[data-tint] { border-bottom: 4px solid var(--wood); }
  > span { display: grid; font-weight: 600; line-height: 1.1; }
  small { font-weight: normal; }

  button {
    height: 100%;
    min-height: 42px;
    padding: 3px 8px;
    border: 1px solid var(--rule);
    background: color-mix(in oklab, var(--wood) 10%, white);
    font-size: 0.85rem;
    font-weight: normal;
    line-height: 1.2;
    white-space: normal;
  }

  button:hover { border-color: var(--ink); }
  button[aria-pressed="true"] { border-color: var(--ink); background: var(--wood); color: #22140a; font-weight: 600; }
}

.possible-foal {
  display: grid;
  align-content: center;
  padding: 8px;
  border-radius: 12px;
  background: var(--linen);
  text-align: center;

  svg { width: 100%; height: 180px; }
  figcaption { display: grid; align-content: start; min-height: 76px; color: inherit; line-height: 1.25; }
}

.suited {
  margin: 12px 0 0;
  padding: 0;
  font-weight: 600;
  list-style: none;
  text-align: center;

  li { margin: 0; }

  /* Where Pair them was, a quick press would be ignored as the second half of a double one. */
  + footer { justify-content: center; }
}

.birth {
  display: grid;
  grid-template-columns: 3fr 2fr;
  align-items: center;
  gap: 24px;

  figure { display: grid; grid-template-columns: 1fr 1fr; padding: 12px; border-radius: 12px; background: var(--linen); }
  svg { width: 100%; height: 320px; transform-origin: 50% 90%; }
  .legend { grid-column: 1 / -1; justify-content: center; }
  dl { display: grid; grid-template-columns: auto 1fr; gap: 10px 16px; margin: 0; }
  dt { color: inherit; font-size: inherit; font-weight: 600; }
  dd { margin: 0; }
}

@media (prefers-reduced-motion: no-preference) {
  .birth svg { animation: first-steps 1.4s ease-out; }
}

@keyframes first-steps {
  0% { scale: 0.1; rotate: -20deg; }
  35% { scale: 1.05; rotate: 9deg; }
  55% { scale: 0.98; rotate: -6deg; }
  78% { rotate: 3deg; }
}

@media (width < 640px) {
  .birth { grid-template-columns: minmax(0, 1fr); gap: 10px; }
  .picks { grid-template-columns: 1fr 64px 1fr; font-size: 0.85rem; }

  /* The odds come straight after the picks that they follow. */
  dialog.courting[open] { display: flex; flex-direction: column; gap: 0; padding: 12px 16px 0; }
  dialog.courting > * { flex: none; }
  .courtship { display: contents; }
  .picks { margin-bottom: 8px; }
  .possible-foal, dialog.courting footer { order: 1; }
  dialog.courting .possible-foal { grid-template-columns: 1fr 1fr; align-items: center; margin-bottom: 10px; }
  .possible-foal svg { height: 110px; }
  .birth svg { height: 200px; }
}

.customer-odds {
  display: grid;
  grid-template-columns: repeat(auto-fit, minmax(200px, 1fr));
  gap: 8px 14px;
  margin: 0;
  padding: 6px 0 10px;
  font-size: 0.8rem;
  line-height: 1.25;
  list-style: none;

  li { display: grid; align-content: start; margin: 0; }
  button { justify-self: start; margin-top: 4px; }
  small { color: inherit; font-size: inherit; }
  .odds { margin: 2px 0 0; color: var(--green); font-size: 0.88rem; font-weight: 600; }
  .hopeless { color: #8a4b12; font-weight: normal; }
}

dialog .odds-note {
  margin: 0;
  padding-top: 6px;
  border-top: 1px solid var(--rule);
  color: var(--muted-foreground);
  font-size: 0.8rem;
}

@media (width < 640px) {
  .customer-odds { grid-template-columns: minmax(0, 1fr); }
  .customer-odds li { grid-template-columns: minmax(0, 1fr) auto; }
  .customer-odds li > * { grid-column: 1; }
  .customer-odds li > button { grid-area: 1 / 2 / 4; align-self: start; margin-inline-start: 8px; }
}
