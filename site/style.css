@import "stet/look";
@import "./styles/art.css";
@import "./styles/yard.css";
@import "./styles/cards.css";
@import "./styles/pairing.css";
@import "./styles/prospects.css";
@import "./styles/trial.css";
@import "./styles/counter.css";

@palette { color: #2f6b4f; gray: warm }

:root {
  --font-size: 15px;
  --font-heading: "Iowan Old Style", "Palatino Linotype", Palatino, Georgia, "Liberation Serif", serif;
  --radius: 10px;
  --ink: #3b2616;
  --paper: #fffaf0;
  --linen: #f4ead7;
  --rule: #dfcdae;
  --green: #2f6b4f;
  --mother: #e58aa5;
  --father: #6fa9d8;
  --mutant: #b4dc4a;
  --strained: #f6b93b;
  --creaking: #e5483a;
}

/* The look's grays give way to the colors of paper and linen. */
:root, .app {
  --background: light-dark(#fffaf0, #1a1713);
  --secondary: light-dark(#f6ead2, #2b2620);
  --muted: light-dark(#f6ead2, #2b2620);
  --accent: light-dark(#f6ead2, #2b2620);
  --border: var(--rule);
}

html, body { background: var(--linen); color: var(--ink); }
h1, h2, h3 { color: var(--ink); font-family: var(--font-heading); letter-spacing: 0; }

.app { max-width: 1440px; margin: auto; padding: 0 20px 20px; background: none; color: var(--ink); }

.masthead {
  display: flex;
  flex-wrap: wrap;
  align-items: center;
  gap: 8px 14px;
  padding: 12px 0;

  h1 { margin: 0 12px 0 0; font-size: 1.6rem; font-style: italic; white-space: nowrap; }
}

.stock {
  display: flex;
  gap: 14px;
  margin: 0 0 0 auto;
  padding: 0;
  list-style: none;
  font-variant-numeric: tabular-nums;

  li { display: flex; align-items: center; gap: 4px; margin: 0; white-space: nowrap; }
  svg { color: #a06a1c; }
}

.next-day { background: #35405c; border-color: #35405c; color: #fff6d8; }
.next-day:hover { background: #46537a; }

/* It takes up room of its own, and then stays at the top edge as the rest scrolls past. */
.unsaved {
  position: sticky;
  top: 0;
  z-index: 2;
  margin: 0 0 10px;
  padding: 6px 12px;
  background: #9a3324;
  color: white;
  font-size: 0.9rem;
  line-height: 1.25;
  text-align: center;
}

/* This masks what would scroll on into the dialog's padding. */
dialog .unsaved { box-shadow: 0 -24px var(--paper); }

html:has(.unsaved), dialog:has(.unsaved) { scroll-padding-top: 5rem; }

.sheet {
  display: flex;
  flex-direction: column;
  gap: 10px;
  min-width: 0;
  padding: 14px 16px;
  border: 1px solid var(--rule);
  border-radius: 16px;
  background: var(--paper);

  h2, h3, p, hgroup { margin: 0; }
  h2 { font-size: 1.45rem; }
  hgroup p { font-size: 0.92rem; }
}

.measure { white-space: nowrap; }

/* These can show a chair's name, which may be one word that's wider than its place. */
.tag b, .nameplate, .legend, .tree-detail, .no-undo, .chair-picker b, .picks > b, .birth dd,
.prospect, .verdict .primary, .opinion p, .album small, .send-off, dialog h2, td.wrap {
  overflow-wrap: anywhere;
}

.yard-screen { display: grid; grid-template-columns: minmax(0, 1fr) 370px; gap: 14px; }

@media (width < 960px) {
  .yard-screen { grid-template-columns: minmax(0, 1fr); }
}

@media (width < 640px) {
  .app { padding-inline: 10px; }
  .masthead { gap: 6px 4px; }
  .masthead h1 { flex: 1 0 60%; order: -2; font-size: 1.4rem; }
  .masthead .icon { order: -1; }
  .masthead [role="tablist"] { flex: 1 0 100%; }
  .stock { flex: 1; flex-wrap: wrap; gap: 0 8px; margin: 0; font-size: 0.82rem; }
  .stock svg { display: none; }
}

dialog { background: var(--paper); color: var(--ink); }

dialog h2:focus { outline: none; }

dialog.instructions {
  width: min(600px, 100vw - 24px);
  max-width: none;

  h2 { font-size: 1.5rem; }
  dl { display: grid; grid-template-columns: auto 1fr; gap: 10px 16px; }
  dt { color: var(--green); font: 700 1.1rem var(--font-heading); }
  dd { margin: 0; }

  @media (width < 640px) {
    dl { grid-template-columns: minmax(0, 1fr); gap: 2px; }
    dd { margin-bottom: 8px; }
  }
}
