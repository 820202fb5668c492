@import "stet/look";
@palette { color: #2aa9a8 }

html, body { margin: 0; height: 100%; background: #071c2c; }
main { display: grid; height: 100dvh; }

.stage { position: relative; min-width: 0; overflow: hidden; }
canvas { position: absolute; inset: 0; width: 100%; height: 100%; touch-action: none; }
.no-gpu { position: absolute; inset: 45% 1rem auto; text-align: center; }
