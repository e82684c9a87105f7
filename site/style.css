@import "stet/look";
@palette { color: #ffa63d; gray: cool }

html, body { margin: 0; height: 100%; overflow: hidden; background: #060818; }
canvas { position: fixed; inset: 0; width: 100%; height: 100%; touch-action: none; }
.no-gpu { position: fixed; top: 45%; left: 50%; translate: -50%; }
