/* The bar above the store. */

/* If there's too little room, it's the shopping list that shrinks. */
.dashboard {
  display: grid;
  grid-template-columns: minmax(min-content, 1fr) auto minmax(min-content, 1fr);
  align-items: center;
  gap: 4px 20px;
  padding: 6px 16px;
}

/* The second column has room for "Fuss 100%", and for "Wants" with two pictures. Its text follows
   the browser's default size, as far as each screen has room for it. */
.toddler {
  display: grid;
  grid-template-columns: min-content minmax(max(7.25em, 3.2em + 60px), 1fr);
  align-items: center;
  gap: 2px 10px;
  font-size: min(1em, var(--largest-text, 24px));
}

.face { width: 72px; max-width: none; stroke-width: 2.5; }
.toddler .face { grid-row: span 2; }

.fuss {
  position: relative;
  align-self: end;
  max-width: 240px;
  height: max(26px, 1.2em);
  overflow: hidden;
  border-radius: 1em;
  background: #4a3857;
}

.fuss div { height: 100%; }

.fuss span {
  position: absolute;
  inset: 0 12px;
  font-weight: 800;
  line-height: max(26px, 1.2em);
  white-space: nowrap;
}

/* This marks where a near tantrum begins. */
.fuss::after {
  content: "";
  position: absolute;
  inset: 0 0 0 70%;
  background: repeating-linear-gradient(120deg, #fff3 0 4px, #0000 4px 9px);
}

.shopping-list {
  position: relative;
  display: grid;
  grid-template-columns: repeat(9, minmax(0, 60px));
  margin: 0;
  padding: 6px 10px;
  border-radius: 8px;
  background: var(--paper);
  color: var(--ink);
  font-size: 12px;
  font-weight: 600;
}

.shopping-list li { display: grid; place-items: center; margin: 0; padding: 0; }
.shopping-list li:has(del) .item-icon { opacity: 0.25; }
.shopping-list del { color: #7d7284; text-decoration: line-through 2px var(--leaf); }

.shopping-list .all-done {
  position: absolute;
  inset: 0;
  border-radius: 8px;
  background: #b9efd0;
  color: #0b5c3a;
  font-size: 16px;
  line-height: 1.1;
  text-align: center;
}

.corner { display: flex; justify-content: end; align-items: center; gap: 8px; }

/* Larger text would make these grow too, but they're already as big as a thumb. */
.corner button {
  flex: none;
  max-width: 44px;
  min-height: 0;
  aspect-ratio: 1;
  border: 0;
  background: #4a3857;
  color: var(--paper);
}

.clock { font-size: 26px; font-weight: 800; font-variant-numeric: tabular-nums; }

/* With another finger down, the browser would take a tap for the start of a pinch. And a finger's
   events go to whatever it landed on, which mustn't be an icon that may be replaced. */
.tap-button { touch-action: none; }
.tap-button * { pointer-events: none; }

/* If its width counted, it would widen the outer columns and squeeze the list. */
.today {
  contain: inline-size;
  display: flex;
  grid-column: 1 / -1;
  justify-content: center;
  gap: 1.1em;
  margin: 0;
  font-size: 15px;
  line-height: 1.1;
  white-space: nowrap;
}

.today .sale { color: var(--sun); font-weight: 700; }
.today .overspent { color: #ff9cc8; }

@media (prefers-reduced-motion: no-preference) {
  .face.screaming { animation: wiggle 0.12s 24 alternate; }
}

@media (max-width: 1040px) and (orientation: portrait) {
  .dashboard { grid-template-columns: minmax(0, 1fr) auto; gap: 6px 10px; padding-inline: 10px; }
  .toddler { --largest-text: 4.8vw; }
  .shopping-list { grid-area: 2 / 1 / 3 / 3; justify-content: space-evenly; }
}

@media (max-width: 1040px) and (orientation: landscape), (max-width: 620px) {
  .toddler .face { width: 54px; }

  .shopping-list {
    grid-template-columns: repeat(9, minmax(0, 34px));
    padding: 3px 6px;
    font-size: 0;
  }

  .shopping-list .item-icon { width: 100%; }
  .clock { font-size: 18px; }
  .today { font-size: 12px; }
}

@media (max-width: 1040px) and (orientation: landscape) {
  .toddler { --largest-text: max(16px, 2.5vw); }
}

/* In one row, the list's pictures would be too small to make out. */
@media (max-width: 660px) and (orientation: landscape) {
  .dashboard { column-gap: 10px; padding-inline: 10px; }
  .shopping-list { grid-template-columns: repeat(5, minmax(0, 34px)); }
  .shopping-list .item-icon { height: 25px; }
}

/* A sale always takes a second line here, so the store doesn't jump when the money's text grows. */
@media (max-width: 440px) {
  .today:has(.sale) { display: grid; grid-template-columns: 1fr 1fr; gap: 2px 1.1em; }
  .today:has(.sale) > :nth-child(odd) { justify-self: end; }
}

@media (max-width: 374px) {
  .toddler { font-size: clamp(13px, 0.8125rem, 4.1vw); }
}

@media (max-width: 374px), (max-width: 540px) and (orientation: landscape) {
  .toddler { column-gap: 6px; }
  .toddler .face { width: 40px; }
  .corner { gap: 4px; }
}
