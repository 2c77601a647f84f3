/* The map. Which screens have it, and where, is in layout.css. */

.minimap {
  width: 140px;
  border: 2px solid var(--ink);
  border-radius: 8px;
  background: var(--paper);
}

.minimap .map-treat { fill: #e5156f; }
.minimap .goal { fill: var(--leaf); }
.minimap .you { fill: var(--sun); stroke: var(--ink); stroke-width: 20; }
