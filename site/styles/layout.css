/* Where the dashboard's parts, the map, the store and the spin buttons go on each screen.

   Screen      Width          Dashboard           List                   Map
   any         over 1040      one row             9 across, with names   only on a short screen
   upright     901 to 1040    two rows            9 across, with names   none
               761 to 900     two rows            9 across, with names   beside the list
               621 to 760     two rows            5 across, with names   beside the list
               375 to 620     two rows, compact   5 across               beside the list
               up to 374      two rows, tight     5 across               beside the list
   sideways    901 to 1040    one row, compact    9 across               only on a short screen
               661 to 900     one row, compact    9 across               beside the store
               541 to 660     one row, compact    5 across               beside the store
               up to 540      one row, tight      5 across               beside the store

   Each section starts with the widest screen, and then narrows. The other sheets leave these
   properties to this one, so it doesn't matter where it's imported. */

/* ---- The dashboard's rows ---- */

/* At full size, one row needs about 1,000 pixels, and more with larger text, so it's kept for
   screens over 1,040. If there's too little room, it's the shopping list that shrinks. */
.dashboard {
  grid-template-columns: minmax(min-content, 1fr) auto minmax(min-content, 1fr);
  gap: 4px 20px;
  padding: 6px 16px;
}

/* An upright screen has height to spare, so the list gets a row of its own. */
@media (orientation: portrait) and (max-width: 1040px) {
  .dashboard { grid-template-columns: minmax(0, 1fr) auto; gap: 6px 10px; padding-inline: 10px; }
  .shopping-list { grid-area: 2 / 1 / 3 / 3; justify-content: space-evenly; }
}

@media (orientation: landscape) and (max-width: 660px) {
  .dashboard { column-gap: 10px; padding-inline: 10px; }
}

/* A sale always takes a second line here, so the store doesn't jump when the money's text grows. */
.today { display: flex; gap: 1.1em; }

@media (max-width: 440px) {
  .today:has(.sale) { display: grid; grid-template-columns: 1fr 1fr; row-gap: 2px; }
  .today:has(.sale) > :nth-child(odd) { justify-self: end; }
}

/* ---- The list's columns ---- */

.shopping-list {
  --columns: 9;
  --widest-column: 60px;

  grid-template-columns: repeat(var(--columns), minmax(0, var(--widest-column)));
}

/* Nine columns take 560 pixels, and the map's column and the margins take 200 more. */
@media (orientation: portrait) and (max-width: 760px) {
  .shopping-list { --columns: 5; }
}

@media (orientation: landscape) and (max-width: 1040px) {
  .shopping-list { --widest-column: 34px; }
}

/* Nine pictures are down to 28 pixels each by here, and would soon be too small to make out. */
@media (orientation: landscape) and (max-width: 660px) {
  .shopping-list { --columns: 5; }
  .shopping-list .item-icon { height: 25px; }
}

/* ---- The size of the dashboard's parts ---- */

.toddler { column-gap: 10px; }
.toddler .face { width: 72px; }
.shopping-list { padding: 6px 10px; font-size: 12px; }
.corner { gap: 8px; }
.clock { font-size: 26px; }
.today { font-size: 15px; }

/* Compact, for phones, and for a sideways screen that has to keep to one row. The list's names are
   left for screen readers. */
@media (max-width: 620px), (orientation: landscape) and (max-width: 1040px) {
  .toddler .face { width: 54px; }
  .shopping-list { padding: 3px 6px; font-size: 0; }
  .shopping-list .item-icon { width: 100%; }
  .clock { font-size: 18px; }
  .today { font-size: 12px; }
}

/* Tight. Upright, a compact top row with larger text only just fits a phone of 375 pixels. Sideways,
   the row has the list in it too, and needs about 540 before that's badly squeezed. */
@media (max-width: 374px), (orientation: landscape) and (max-width: 540px) {
  .toddler { column-gap: 6px; }
  .toddler .face { width: 40px; }
  .corner { gap: 4px; }
}

/* ---- The meter's and the cravings' text ---- */

/* It follows the browser's default size, as far as each screen has room for it. */
.toddler { font-size: min(1em, 24px); }

@media (orientation: portrait) and (max-width: 1040px) {
  .toddler { font-size: min(1em, 4.8vw); }
}

@media (orientation: landscape) and (max-width: 1040px) {
  .toddler { font-size: min(1em, max(16px, 2.5vw)); }
}

@media (max-width: 374px) {
  .toddler { font-size: clamp(13px, 0.8125rem, 4.1vw); }
}

/* ---- The map, the store and the spin buttons ---- */

.minimap { display: none; }
.stage { inset: 0; }
.spinners { display: none; right: 14px; bottom: 12px; gap: 12px; }

/* The store's front wall stops above the spin buttons, which would otherwise cover the checkout. */
@media (any-pointer: coarse) {
  .stage { --spinners-height: 84px; }
  .spinners { display: flex; }
}

/* The store is never drawn smaller than 940 by 529, so these screens leave a good part of it out,
   and get the map. The spin buttons' 84 pixels make the 560 into 644. */
@media (max-width: 900px), (max-height: 560px), (any-pointer: coarse) and (max-height: 644px) {
  .minimap { display: block; }

  /* It goes beside the list, which costs the store less height than a row of its own would. */
  @media (orientation: portrait) {
    .minimap { grid-area: 2 / 2; justify-self: end; }
    .shopping-list { grid-area: 2 / 1; }
  }

  /* There's no height to spare, so it shares a strip beside the store with any spin buttons. */
  @media (orientation: landscape) {
    .dashboard { position: relative; }
    .minimap { position: absolute; top: 100%; right: 10px; }
    .stage { --spinners-height: 0px; right: 160px; }
    .spinners { right: 4px; gap: 8px; }
  }
}
