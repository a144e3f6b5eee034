/* The dealer's cart and the ledger. */

.counter {
  display: grid;
  grid-template-columns: minmax(0, 1fr);
  gap: 12px;
  padding-top: 6px;

  h2 { font-size: 1.45rem; }
  > *, > ul, li { margin: 0; }
  > ul { padding: 0; list-style: none; }
}

.wares {
  display: grid;
  grid-template-columns: repeat(auto-fill, minmax(min(295px, 100%), 1fr));
  gap: 12px;

  li { flex-direction: row; align-items: center; }
  svg { flex: none; width: 104px; height: 140px; }
  div { display: grid; justify-items: start; gap: 5px; }
  h3 { font-size: 1.15rem; }
  p { font-size: 0.92rem; line-height: 1.3; }
  small { color: var(--green); }
}

.album {
  display: grid;
  grid-template-columns: repeat(6, minmax(0, 1fr));
  gap: 12px;

  li { gap: 6px; padding: 8px; }
  li:nth-child(odd) { rotate: -0.8deg; }
  li:nth-child(3n) { rotate: 0.9deg; }
  .keepsake { display: grid; place-content: center; height: auto; aspect-ratio: 1; }
  .likeness-in-round { width: 84px; height: 84px; opacity: 0.55; }
  p { display: grid; line-height: 1.2; text-align: center; }
}

.counter table { min-width: 0; border: 1px solid var(--rule); }
.counter :is(th, td) { padding-inline: 14px; }

/* A chain of joined emoji is one character, which can't wrap however long it is. */
.counter td.wrap { overflow: auto hidden; text-overflow: clip; }

.counter .no-undo { justify-self: start; }

@media (width < 960px) {
  .album { grid-template-columns: repeat(auto-fill, minmax(140px, 1fr)); }
}
