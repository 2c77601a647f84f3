/* The map, and the room that the dashboard or the store's window makes for it. */

.minimap {
  display: none;
  width: 140px;
  border: 2px solid var(--ink);
  border-radius: 8px;
  background: var(--paper);
}

.minimap .map-treat { fill: #e5156f; }
.minimap .goal { fill: var(--leaf); }
.minimap .you { fill: var(--sun); stroke: var(--ink); stroke-width: 20; }

@media (max-width: 900px), (max-height: 560px), (any-pointer: coarse) and (max-height: 644px) {
  .minimap { display: block; }

  /* It goes beside the list, which costs the store less height than a row of its own would. */
  @media (orientation: portrait) {
    .minimap { grid-area: 2 / 2; justify-self: end; }
    .shopping-list { grid-area: 2 / 1; }
  }

  @media (orientation: portrait) and (max-width: 760px) {
    .shopping-list { grid-template-columns: repeat(5, minmax(0, 60px)); }
  }

  /* There's no height to spare, so it shares a strip beside the store with any spin buttons. */
  @media (orientation: landscape) {
    .dashboard { position: relative; }
    .minimap { position: absolute; top: 100%; right: 10px; }
    .stage { --spinners-height: 0px; right: 160px; }
    .spinners { right: 4px; gap: 8px; }
  }
}
