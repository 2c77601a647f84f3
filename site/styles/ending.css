/* The verdict, the receipt and the week's statement. */

.ending {
  display: flex;
  flex-flow: row wrap;
  place-content: safe center;
  align-items: center;
  gap: 28px;
  width: 100vw;
  max-width: none;
  height: 100dvh;
  max-height: none;
  margin: 0;
  padding: 16px 10px;
  border: 0;
  background: none;
  box-shadow: none;
}

.ending::backdrop { background: #2a1d33d0; }
.ending .poster { width: min(420px, 100%); max-height: none; margin: 0; outline: none; }
.ending .face { width: 116px; }

.poster .total { font-size: 19px; font-weight: 800; }
.new-best { color: #0b7347; font-weight: 800; }

.stars { display: grid; gap: 6px; color: #766a7d; font-size: 16px; }
.stars li { display: flex; align-items: center; gap: 10px; }
.stars svg { width: 26px; height: 26px; }
.stars .earned { color: var(--ink); font-weight: 700; }
.stars .earned svg { fill: var(--sun); }

.haul { display: flex; flex-wrap: wrap; justify-content: center; gap: 2px; }
.haul span { display: flex; }
.smuggled { border-radius: 50%; background: #ffc6de; }

.receipt {
  width: min(310px, 100%);
  margin: 0;
  padding: 26px 22px;
  background: #fff;
  color: #2b2730;
  font: 14px/1.4 ui-monospace, Menlo, Consolas, monospace;
  text-transform: uppercase;

  /* This tears the top and the bottom into teeth. */
  mask:
    conic-gradient(from 135deg at top, #000 90deg, #0000 0) top / 14px 51% repeat-x,
    conic-gradient(from -45deg at bottom, #000 90deg, #0000 0) bottom / 14px 51% repeat-x;
}

.receipt * { margin: 0; padding: 0; }
.receipt > * + * { margin-top: 8px; padding-top: 8px; border-top: 1px dashed #888; }
.receipt :is(header, footer) { display: grid; text-align: center; }
.receipt strong { font-size: 21px; }
.receipt h3 { font: inherit; font-weight: 700; }
.receipt li { display: flex; justify-content: space-between; }
.receipt .sums li:last-child { font-size: 20px; font-weight: 700; }
.receipt .saving { font-weight: 700; text-align: center; }

.receipt footer::after {
  content: "";
  height: 32px;
  margin: 8px 16px 0;
  background:
    repeating-linear-gradient(90deg, #222 0 2px, #0000 2px 7px),
    repeating-linear-gradient(90deg, #222 0 2px, #0000 2px 11px),
    repeating-linear-gradient(90deg, #222 0 3px, #0000 3px 17px);
}

.statement { grid-auto-rows: max-content; }
.statement h2 { outline: none; }
.statement > div { justify-self: stretch; min-width: 0; padding: 0; }
.statement :is(th, td) { height: 34px; padding: 0 8px; }
.statement tbody tr:last-child { font-weight: 800; }
.best-week { color: #0b7347; font-weight: 700; }

@media (max-width: 620px) {
  .statement { padding-inline: 6px; }
  .statement h2 { font-size: 21px; }
  .statement .total { font-size: 15px; }
  .statement :is(th, td) { padding-inline: 2px; font-size: 12px; }
  .statement th, .statement th * { white-space: normal; }
}

/* Beside a long receipt, a centered verdict would begin below the bottom of the screen. */
@media (max-height: 680px) {
  .ending { align-items: start; }
}

@media (prefers-reduced-motion: no-preference) {
  .receipt { animation: print 1.2s steps(24); }
}

@keyframes print {
  from { clip-path: inset(0 0 100%); }
  to { clip-path: inset(0); }
}
