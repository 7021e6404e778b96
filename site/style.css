@import "stet/look";
@palette { color: #c98a3c; gray: warm }

html, body { height: 100%; overflow: hidden; }
main { position: fixed; inset: 0; display: flex; flex-direction: column; }
.stage { position: relative; flex: 1; overflow: hidden; }
canvas { position: absolute; width: 100%; height: 100%; touch-action: none; cursor: crosshair; }
