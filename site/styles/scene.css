/* Whatever moves or changes in the store. */

.beam { stroke: #eeb000; stroke-width: 1.5; stroke-opacity: 0.6; stroke-linejoin: round; }
.wires { stroke: #a9b4c0; stroke-width: 1.2; }
.skin { fill: var(--skin); }
