/* The bar above the store. Whatever depends on the screen's size is in layout.css. */

.dashboard { display: grid; align-items: center; }

/* The second column has room for "Fuss 100%", and for "Wants" with two pictures. */
.toddler {
  display: grid;
  grid-template-columns: min-content minmax(max(7.25em, 3.2em + 60px), 1fr);
  align-items: center;
  row-gap: 2px;
}

.face { max-width: none; stroke-width: 2.5; }
.toddler .face { grid-row: span 2; }

.fuss {
  position: relative;
  align-self: end;
  max-width: 240px;
  height: max(26px, 1.2em);
  overflow: hidden;
  border-radius: 1em;
  background: #4a3857;
}

.fuss div { height: 100%; }

.fuss span {
  position: absolute;
  inset: 0 12px;
  font-weight: 800;
  line-height: max(26px, 1.2em);
  white-space: nowrap;
}

/* This marks where a near tantrum begins. */
.fuss::after {
  content: "";
  position: absolute;
  inset: 0 0 0 70%;
  background: repeating-linear-gradient(120deg, #fff3 0 4px, #0000 4px 9px);
}

.shopping-list {
  position: relative;
  display: grid;
  margin: 0;
  border-radius: 8px;
  background: var(--paper);
  color: var(--ink);
  font-weight: 600;
}

.shopping-list li { display: grid; place-items: center; margin: 0; padding: 0; }
.shopping-list li:has(del) .item-icon { opacity: 0.25; }
.shopping-list del { color: #7d7284; text-decoration: line-through 2px var(--leaf); }

.shopping-list .all-done {
  position: absolute;
  inset: 0;
  border-radius: 8px;
  background: #b9efd0;
  color: #0b5c3a;
  font-size: 16px;
  line-height: 1.1;
  text-align: center;
}

.corner { display: flex; justify-content: end; align-items: center; }

/* Larger text would make these grow too, but they're already as big as a thumb. */
.corner button {
  flex: none;
  max-width: 44px;
  min-height: 0;
  aspect-ratio: 1;
  border: 0;
  background: #4a3857;
  color: var(--paper);
}

.clock { font-weight: 800; font-variant-numeric: tabular-nums; }

/* With another finger down, the browser would take a tap for the start of a pinch. And a finger's
   events go to whatever it landed on, which mustn't be an icon that may be replaced. */
.tap-button { touch-action: none; }
.tap-button * { pointer-events: none; }

/* If its width counted, it would widen the outer columns and squeeze the list. */
.today {
  contain: inline-size;
  grid-column: 1 / -1;
  justify-content: center;
  margin: 0;
  line-height: 1.1;
  white-space: nowrap;
}

.today .sale { color: var(--sun); font-weight: 700; }
.today .overspent { color: #ff9cc8; }

@media (prefers-reduced-motion: no-preference) {
  .face.screaming { animation: wiggle 0.12s 24 alternate; }
}
