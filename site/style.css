@import "stet/look";
@palette { color: #c98a3c; gray: warm }

html, body { height: 100%; overflow: hidden; }
main { position: fixed; inset: 0; display: flex; flex-direction: column; }
.stage { position: relative; flex: 1; overflow: hidden; }
canvas { position: absolute; width: 100%; height: 100%; touch-action: none; cursor: crosshair; }

.place-name {
  position: absolute;
  translate: -50% -50%;
  font: italic 0.9rem Georgia, serif;
  letter-spacing: 0.04em;
  white-space: nowrap;
  color: #fff8e8;
  text-shadow: 0 0 2px #000, 0 0 4px #000, 0 0 8px #000;
  pointer-events: none;
  user-select: none;
}
