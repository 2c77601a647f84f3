/* The window onto the store, and the controls for fingers. Their places are in layout.css. */

.controls { position: relative; user-select: none; -webkit-user-select: none; }
.stage { position: absolute; overflow: clip; container-type: size; }

.touchpad, .joystick {
  position: absolute;
  inset: 0;
  width: 100%;
  height: 100%;
  touch-action: none;
}

/* These change on every frame. If they were inherited, everything in the store would be restyled. */
@property --across { syntax: "<number>"; inherits: false; initial-value: 0; }
@property --down { syntax: "<number>"; inherits: false; initial-value: 0; }

/* The store is centered if it fits. If it doesn't, it slides to keep the cart in the middle. */
.world {
  --room-y: calc(100cqh - var(--spinners-height, 0px));
  --width: max(min(100cqw, var(--room-y) * 16 / 9), 940px);
  --height: calc(var(--width) * 9 / 16);
  --spare-x: calc(100cqw - var(--width));
  --spare-y: calc(var(--room-y) - var(--height));

  position: absolute;
  width: var(--width);
  height: var(--height);
  translate:
    clamp(min(var(--spare-x), var(--spare-x) / 2), 50cqw - var(--across) * var(--width), 0px)
    clamp(min(var(--spare-y), var(--spare-y) / 2), 50cqh - var(--down) * var(--height), 0px);
}

.joystick { fill: #fff5; stroke: #33243a88; stroke-width: 2; pointer-events: none; }

.spinners { position: absolute; }

.spinners button {
  width: 72px;
  height: 72px;
  border: 3px solid var(--ink);
  border-radius: 50%;
  background: #ffd23fb0;
  color: var(--ink);
  touch-action: none;
}

.spinners button:active { background: var(--sun); }
.spinners svg { width: 32px; height: 32px; }
