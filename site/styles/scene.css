/* Whatever moves or changes in the store. */

.beam { stroke: #eeb000; stroke-width: 1.5; stroke-opacity: 0.6; stroke-linejoin: round; }
.wires { stroke: #a9b4c0; stroke-width: 1.2; }
.wheel { stroke: var(--ink); stroke-width: 5; stroke-linecap: round; }
.skin { fill: var(--skin); }

.gauge { fill: none; stroke: currentColor; stroke-width: 8; }

.zone {
  fill: var(--leaf);
  fill-opacity: 0.13;
  stroke: var(--leaf);
  stroke-opacity: 0.5;
  stroke-width: 2;
  stroke-dasharray: 7 7;
}

.grocery { color: var(--leaf); }
.plate { fill: #fff; stroke: var(--leaf); stroke-width: 5; }

.treat { color: #e5156f; }
.treat polygon { fill: #ffe3ef; stroke: var(--candy); stroke-width: 3.5; stroke-linejoin: round; }
.craved polygon { fill: #fff; stroke: #e5156f; stroke-width: 7; }
.craved .badge-art { scale: 1.25; }
.ghost-treat polygon { fill: #ffffffd0; stroke: #7a5c96; stroke-width: 3; stroke-dasharray: 5 4; }
.ghost-treat .inked { opacity: 0.5; }
.memory { fill: none; stroke: var(--candy); stroke-dasharray: 0 13; stroke-linecap: round; }

.novelty { fill: #1899d6; }
.stale { opacity: 0.4; }

.open-checkout rect { fill: #b9efd0; stroke: var(--leaf); stroke-width: 5; }
.open-checkout .paid { fill: #4fd18f; stroke: none; }
.open-checkout text { fill: #0b5c3a; }

@media (prefers-reduced-motion: no-preference) {
  .craved .badge-art { animation: wiggle 0.4s ease-in-out infinite alternate; }
}

@keyframes wiggle {
  from { rotate: -7deg; }
  to { rotate: 7deg; }
}

.speech rect, .speech path { fill: #fff; }

.speech text {
  fill: var(--ink);
  stroke: none;
  font-size: 19px;
  font-weight: 800;
  text-anchor: middle;
}

/* The player's eyes are on the cart, so the edges of the store turn red while a meltdown is close. */
.stage::after {
  content: "";
  position: absolute;
  inset: 0;
  box-shadow: inset 0 0 90px 20px #f01840;
  opacity: 0;
  transition: opacity 0.4s;
  pointer-events: none;
}

.stage.alarmed::after { opacity: 0.7; }
