/* A customer's prospects. */

dialog.prospects {
  width: min(640px, 100vw - 24px);
  max-width: none;

  h2 { font-size: 1.5rem; }
  h3 { margin: 16px 0 0; font-size: 1.1rem; }
  > p { margin: 2px 0 0; color: var(--muted-foreground); font-size: 0.88rem; }
  ul { display: grid; gap: 6px; margin: 6px 0 0; padding: 0; list-style: none; }
  li { margin: 0; }
  .candidates { grid-template-columns: repeat(auto-fill, minmax(min(240px, 100%), 1fr)); }

  .prospect {
    display: flex;
    align-items: center;
    justify-content: start;
    gap: 6px;
    width: 100%;
    height: 100%;
    padding: 4px 8px;
    border: 1px solid var(--rule);
    border-radius: var(--radius);
    background: white;
    color: inherit;
    font-size: 0.9rem;
    font-weight: normal;
    line-height: 1.25;
    text-align: start;
    white-space: normal;

    svg { flex: none; width: 48px; height: 52px; }
    b { display: block; }
  }

  button.prospect:enabled:hover { border-color: var(--green); background: #e4efdf; }

  /* What can't be chosen is still there to be read. */
  .prospect:not(:enabled) { border-style: dashed; background: none; opacity: 1; }
}
