/* The floor and its fixtures. */

.world > svg { position: absolute; inset: 0; width: 100%; height: 100%; border-radius: 10px; }

/* With a layer of its own, the store isn't painted again when the cart moves. */
.store { will-change: transform; }

.shadows { fill: var(--ink); opacity: 0.16; }
.glint { fill: none; stroke: #fff; stroke-width: 4; stroke-linecap: round; }

.floor-sign, .shelf-sign {
  font-size: 17px;
  font-weight: 800;
  letter-spacing: 1px;
  text-anchor: middle;
  text-transform: uppercase;
}

.shelf-sign { fill: #fff; }
.shelf { fill: oklch(0.56 0.05 var(--hue)); }
.spine { fill: oklch(0.38 0.07 var(--hue)); }
.packets { fill: var(--shade); stroke: var(--shade); stroke-width: 3; stroke-linejoin: round; }
.petals { stroke: var(--shade); stroke-width: 10; stroke-linecap: round; }

.shade-0 { --shade: oklch(0.76 var(--chroma, 0.08) var(--hue)); }
.shade-1 { --shade: oklch(0.88 var(--chroma, 0.05) calc(var(--hue) + var(--spread, 25))); }
.shade-2 { --shade: oklch(0.72 var(--chroma, 0.08) calc(var(--hue) - var(--spread, 25))); }

.section-produce { --hue: 140; }
.section-bakery { --hue: 65; }
.section-deli { --hue: 30; }
.section-seafood { --hue: 215; }
.section-dairy { --hue: 260; }
.section-frozen { --hue: 225; }
.section-breakfast { --hue: 80; }
.section-pantry { --hue: 40; }
.section-baby { --hue: 180; }
.section-drinks { --hue: 295; }
.section-candy, .section-flowers { --hue: 355; --chroma: 0.18; --spread: 105; }
