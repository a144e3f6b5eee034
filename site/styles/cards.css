/* The chosen chair's card. */

.nameplate {
  > div { display: flex; align-items: center; gap: 8px; }
  button { flex: none; }
  p { font-size: 0.92rem; }
}

.renaming {
  display: grid;
  grid-template-columns: minmax(0, 1fr) auto auto;
  gap: 0 6px;

  p { grid-column: 1 / -1; font-size: 0.88rem; line-height: 1.25; }
  p:not(:empty) { margin-top: 4px; }
}

.likeness {
  display: grid;
  grid-template-columns: 1fr 140px;
  align-items: center;
  gap: 14px;

  svg { width: 100%; height: 180px; }
  input { width: 100%; }
}

.measures {
  display: grid;
  grid-template-columns: 1fr auto;
  gap: 3px 6px;
  margin: 0;
  font-size: 0.9rem;

  dt { color: var(--muted-foreground); font-weight: normal; }
  dd { margin: 0; font-weight: 600; text-align: right; }
}

.sheet .remark { margin-top: 6px; color: #8a4b12; font-size: 0.82rem; line-height: 1.25; }

.actions { display: flex; flex-wrap: wrap; gap: 6px; }
.actions button { flex: 1 1 auto; }

.parentage { display: flex; flex-wrap: wrap; align-items: center; gap: 4px 14px; font-size: 0.9rem; }

.legend {
  display: flex;
  flex-wrap: wrap;
  gap: 2px 12px;
  margin: 0;
  padding: 0;
  font-size: 0.85rem;
  list-style: none;

  li { margin: 0; }
}

.legend li::before {
  content: "";
  display: inline-block;
  width: 11px;
  height: 11px;
  margin-right: 5px;
  border: 1px solid var(--ink);
  border-radius: 50%;
  background: var(--wood);
  vertical-align: -1px;
}

.anatomy {
  flex: 1 1 170px;
  min-height: 150px;
  contain: size;
  border-block: 1px solid var(--rule);
  font-size: 0.88rem;

  /* A long mark wraps, where the tree would cut it short. */
  .tree-row { height: auto; min-height: 28px; }
  .tree-label { flex: none; }
  .tree-detail { flex: 1; max-width: none; padding-block: 2px; line-height: 1.15; text-align: end; white-space: normal; }
}

.selected-part { display: flex; align-items: center; justify-content: space-between; min-height: 30px; }
.no-undo { align-self: start; height: auto; color: #9a3324; font-size: 0.88rem; text-align: start; white-space: normal; }

.chair-picker {
  display: flex;
  gap: 6px;
  padding: 3px;
  overflow-x: auto;

  button {
    display: flex;
    flex: 0 0 76px;
    flex-direction: column;
    justify-content: start;
    gap: 0;
    height: auto;
    padding: 4px 2px;
    border: 1px solid var(--rule);
    background: var(--paper);
    font-size: 0.82rem;
    line-height: 1.15;
  }

  button:hover { background: white; }
  button[aria-pressed="true"] { border-color: var(--green); background: #e4efdf; box-shadow: 0 0 0 1px var(--green); }
  svg { width: 66px; height: 58px; }
  b { white-space: normal; }
}

/* The waiting customers. */

.queue {
  display: grid;
  grid-template-columns: auto repeat(3, minmax(0, 1fr));
  gap: 10px;
  margin-bottom: 12px;

  button {
    justify-content: start;
    gap: 10px;
    height: auto;
    padding: 6px 10px;
    border: 1px solid var(--rule);
    border-radius: 14px;
    background: var(--paper);
    text-align: start;
    white-space: normal;
  }

  button:hover { border-color: var(--green); background: white; }
  button[aria-pressed="true"] { border-color: var(--green); background: #e4efdf; box-shadow: 0 0 0 1px var(--green); }
  button span { display: grid; line-height: 1.22; }
  small { font-size: 0.82rem; font-weight: normal; }
  .needs { color: var(--green); }

  .caller { display: grid; grid-template-columns: minmax(0, 1fr) auto; }
  .seat-them { border-radius: 14px 0 0 14px; }

  .ask {
    flex-direction: column;
    justify-content: center;
    gap: 2px;
    border-left: none;
    border-radius: 0 14px 14px 0;
    color: var(--green);
    font-size: 0.82rem;
  }

  @media (width < 1200px) {
    .caller { grid-template: 1fr auto / minmax(0, 1fr); }
    .seat-them { border-radius: 14px 14px 0 0; }
    .ask { flex-direction: row; gap: 6px; border: 1px solid var(--rule); border-top: none; border-radius: 0 0 14px 14px; }
  }
}

.tally { display: grid; align-content: center; margin: 0; padding-right: 6px; font-size: 0.85rem; line-height: 1.2; }
.tally b { font: 700 1.5rem var(--font-heading); }

.vacancy {
  display: grid;
  place-content: center;
  min-height: 66px;
  margin: 0;
  padding: 8px;
  border: 1px dashed #b9a078;
  border-radius: 14px;
  font-size: 0.88rem;
}

@media (width < 760px) {
  .queue { display: flex; padding: 2px; overflow-x: auto; }
  .queue > :not(.tally) { flex: 0 0 235px; }
  .tally { flex: none; width: 62px; padding: 0; }
  .tally b { font-size: 1rem; white-space: nowrap; }
  .queue .likeness-in-round { width: 38px; height: 38px; }
}
