@import "stet/look";
@palette { color: #2aa9a8 }

/* picture/palette.stet has the same colors, for the canvas. */
:root {
  --neighbor: #f2e6cf;
  --short: #5cf2c0;
  --middling: #ffc03d;
  --enormous: #f27dff;
  --stranded: #ff5a47;
  --delivered: #d4ff8a;
}

.neighbor { --reach: var(--neighbor); }
.short { --reach: var(--short); }
.middling { --reach: var(--middling); }
.enormous { --reach: var(--enormous); }

html, body { margin: 0; height: 100%; background: #071c2c; }
main { display: grid; height: 100dvh; }

.stage { position: relative; min-width: 0; overflow: hidden; }
canvas { position: absolute; inset: 0; width: 100%; height: 100%; touch-action: none; }
canvas.brushing { cursor: crosshair; }
.no-gpu { position: absolute; inset: 45% 1rem auto; text-align: center; }

/* A plate floats over the sea. */
.plate { margin: 0; border: 1px solid #ffffff1f; border-radius: 14px; background: #071c2cd9; }

.ledger { position: absolute; top: 12px; left: 12px; display: flex; gap: 8px; padding: 7px 12px; pointer-events: none; }
.ledger span { display: grid; min-width: 4.2rem; text-align: center; line-height: 1.2; }
.ledger b { font-size: 1.15rem; font-variant-numeric: tabular-nums; }
.ledger i { font-style: normal; color: var(--muted-foreground); }
.ledger .stranded b { color: var(--stranded); }
.ledger .delivered b { color: var(--delivered); }

.plate button[aria-pressed="true"] { background: #ffffff26; }
.pace { position: absolute; top: 12px; right: 12px; display: flex; gap: 2px; padding: 5px; }

.toolbar { position: absolute; inset: auto 8px 12px; display: grid; justify-items: center; gap: 6px; pointer-events: none; }
.toolbar .plate { display: flex; gap: 2px; padding: 5px; pointer-events: auto; }
.toolbar button { flex-direction: column; gap: 3px; width: 4.4rem; height: auto; padding: 7px 0; font-size: 0.8rem; color: var(--reach, var(--foreground)); }
.toolbar svg { width: 40px; height: 20px; }
.arc { fill: currentColor; }
.arc path { fill: none; stroke: currentColor; stroke-width: 1.8; }
.hint { margin: 0; text-align: center; text-shadow: 0 1px 4px #000, 0 0 8px #000; }
