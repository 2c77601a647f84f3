@import "stet/look";
@import "./styles/layout.css";
@import "./styles/store.css";
@import "./styles/scene.css";
@import "./styles/dashboard.css";
@import "./styles/cravings.css";
@import "./styles/posters.css";
@import "./styles/ending.css";
@import "./styles/stage.css";
@import "./styles/minimap.css";

@palette { color: #d6246e }

:root {
  --ink: #33243a;
  --night: #2a1d33;
  --paper: #fffaf0;
  --candy: #ff4f9a;
  --leaf: #14915c;
  --sun: #ffd23f;
  --skin: #ffd0a8;
  --radius: 12px;
  --font-sans: ui-rounded, "Nunito", "Trebuchet MS", system-ui, sans-serif;
  --font-heading: var(--font-sans);
}

body { margin: 0; background: var(--night); }

.game {
  display: grid;
  grid-template: auto minmax(0, 1fr) / minmax(0, 1fr);
  height: 100dvh;
  background: var(--night);
  color: var(--paper);
}

.inked { stroke: var(--ink); stroke-width: 2; stroke-linecap: round; stroke-linejoin: round; }
.item-icon { width: 36px; height: 36px; flex: none; }
