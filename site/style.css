@import "stet/look";
@palette { color: #2aa9a8; gray: cool }

/* picture/palette.stet has the same colors, for the canvas. */
:root {
  --neighbor: #f2e6cf;
  --short: #5cf2c0;
  --middling: #ffc03d;
  --enormous: #f27dff;
  --shortest: #62b8ff;
  --stranded: #ff5a47;
  --delivered: #d4ff8a;
}

.neighbor { --reach: var(--neighbor); }
.short { --reach: var(--short); }
.middling { --reach: var(--middling); }
.enormous { --reach: var(--enormous); }
.shortest { --reach: var(--shortest); }

html, body { margin: 0; height: 100%; background: #071c2c; }
main { --secondary: #1b3040; display: grid; grid-template: 100% / 1fr 360px; height: 100dvh; }

.stage { container-type: inline-size; position: relative; min-width: 0; overflow: hidden; }
canvas { position: absolute; inset: 0; width: 100%; height: 100%; touch-action: none; }
canvas.brushing { cursor: crosshair; }
canvas:focus-visible { outline-offset: -3px; }
.cross { position: absolute; display: flex; translate: -50% -50%; font-size: 28px; filter: drop-shadow(0 0 2px #000) drop-shadow(0 0 2px #000); pointer-events: none; }
.tags { position: absolute; inset: 0; overflow: clip; isolation: isolate; pointer-events: none; user-select: none; }
.tags div { position: absolute; width: 2px; margin-left: -1px; background: #ffffffd9; }
.tags b { position: absolute; z-index: 1; bottom: 100%; left: 1px; translate: -50%; border-radius: 5px; box-shadow: inset 0 0 0 1px #fff; background: #071c2c; color: #fff; font-size: 12px; font-variant-numeric: tabular-nums; text-align: center; white-space: nowrap; }
.no-gpu { position: absolute; inset: 45% 1rem auto; text-align: center; }

/* A plate floats over the sea. */
.plate { margin: 0; border: 1px solid #ffffff1f; border-radius: 14px; background: #071c2cd9; }

.ledger { position: absolute; top: 12px; left: 12px; display: flex; gap: 8px; padding: 7px 12px; pointer-events: none; }
.ledger span { display: grid; min-width: 4.2rem; text-align: center; line-height: 1.2; }
.ledger b { font-size: 1.15rem; font-variant-numeric: tabular-nums; }
.ledger i { font-style: normal; color: var(--muted-foreground); }
.ledger .stranded b { color: var(--stranded); }
.ledger .delivered b { color: var(--delivered); }

.plate button[aria-pressed="true"] { background: #ffffff26; }
.pace { position: absolute; top: 12px; right: 12px; display: flex; gap: 2px; padding: 5px; }

.toolbar { position: absolute; inset: auto 8px 12px; display: grid; justify-items: center; gap: 6px; pointer-events: none; }
.toolbar .plate { display: grid; grid-template-columns: repeat(7, auto); gap: 2px; padding: 5px; pointer-events: auto; }
.room { grid-column: 1 / -1; font-size: 0.78rem; line-height: 1.1; font-variant-numeric: tabular-nums; text-align: center; }
.room.full { color: var(--middling); }
.toolbar button { flex-direction: column; gap: 3px; width: 4.4rem; height: auto; padding: 7px 0; font-size: 0.8rem; color: var(--reach, var(--foreground)); }
.toolbar .undo { width: 3rem; }
.toolbar svg { width: 40px; height: 20px; }
.arc { fill: currentColor; }
.arc path { fill: none; stroke: currentColor; stroke-width: 1.8; }
.stage:not(:has(canvas:focus)) .steering { display: none; }
.hint, .steering { margin: 0; text-align: center; text-shadow: 0 1px 4px #000, 0 0 8px #000; }

aside { display: flex; flex-direction: column; gap: 10px; padding: 16px; overflow-y: auto; border-left: 1px solid #ffffff1f; background: #071c2c; }
aside > footer { margin-top: auto; justify-content: space-between; }
aside p { margin: 0; }
h1 { margin: 0 0 4px; font: italic 700 1.65rem/1.15 Georgia, "Times New Roman", serif; color: var(--neighbor); }
.panel { display: grid; grid-template-columns: 100%; gap: 10px; margin: 0; padding: 0; }
aside [role="tablist"] { flex: none; }

dialog { background: #0d2638; }

.races { display: flex; align-items: center; gap: 4px; }
.races span { margin-right: 2px; color: var(--muted-foreground); }
.races button { flex: auto; border-radius: 1rem; }
.recipes { display: grid; grid-template-columns: repeat(3, 1fr); gap: 5px; }
:is(.races, .recipes) button { padding-inline: 0; background: #ffffff14; }
:is(.races, .recipes) button:hover:enabled { background: #ffffff26; }
:is(.races, .recipes) button[aria-pressed="true"]:enabled { background: var(--neighbor); color: #071c2c; }

.panel:has(.ranking) { gap: 6px; }
.ranking ~ small { font-size: 0.78rem; line-height: 1.3; }
.ranking .choices { max-height: max(13rem, 100dvh - 440px); }
.ranking .choices table { width: 100%; table-layout: auto; }
.ranking .choices :is(th, td) { height: auto; padding: 3px 4px 5px; }
.ranking th { font-size: 0.78rem; }
.ranking :is(th, td):first-child { width: 100%; overflow: visible; }
.ranking :is(th, td):last-child { min-width: 34px; }
.ranking tr:has(.current) { --row-background: #1b3040; }
.ranking .remove { position: relative; z-index: 1; color: var(--muted-foreground); }

/* The heading "Handovers" is wider than its figures, so a mixture borrows the room beside them. */
.mixture { display: flex; flex-wrap: wrap; align-items: baseline; gap: 2px 8px; margin-right: -30px; }
.mixture b { font-weight: 600; }
.bar { display: flex; width: 100%; height: 6px; }
.bar span { background: var(--reach); transition: width 0.3s; }

.choices { --row-background: #071c2c; max-height: max(13rem, 100dvh - 23rem); }
.choices table { min-width: 0; table-layout: fixed; font-variant-numeric: tabular-nums; }
.choices :is(th, td) { padding-inline: 6px; }
.choices th { background: #071c2c; }
.choices tr:has(.row-link:hover) { --row-background: #1b3040; }

.legend { display: flex; flex-wrap: wrap; gap: 0 0.6em; font-size: 0.78rem; }
.legend span { color: var(--reach); }
p.legend span::before { content: "●"; margin-right: 0.3em; }

h2 { margin: 0; font-size: 1rem; }
.standing { min-height: 2lh; }
.standing.stranded { color: var(--stranded); }
.standing.delivered { color: var(--delivered); }
.comparison { display: grid; grid-template-columns: 1fr 1fr; gap: 8px; }
.comparison p { padding: 8px 12px; border-radius: 10px; background: #ffffff0f; color: var(--reach, var(--neighbor)); }
.comparison b { display: block; font-size: 2rem; line-height: 1.1; font-variant-numeric: tabular-nums; }
.descent line { stroke: var(--reach); stroke-width: 2.5; stroke-linecap: round; }
.descent .axes { fill: none; stroke: #ffffff38; }
.descent text { fill: var(--muted-foreground); font-size: 11px; }

/* On a narrow stage, the zoom buttons would run into the toolbar. */
.zoom { position: absolute; right: 4px; bottom: 4px; width: 0; height: 0; }
@container (width < 740px) {
  .zoom { right: 0; bottom: auto; top: 112px; }
}
@container (width < 540px) {
  .ledger { inset: 8px 8px auto; justify-content: space-around; gap: 2px; padding: 5px; }
  .pace { top: 66px; right: auto; left: 8px; padding: 2px; }
  .toolbar .plate { justify-self: stretch; grid-template-columns: repeat(6, minmax(0, 1fr)); }
  .toolbar button { width: auto; font-size: 0.68rem; }

  /* A seventh column would narrow the tools, so Undo goes above them. */
  .room { grid-column: 1 / 5; align-self: center; }
  .toolbar .undo { grid-area: 1 / 5 / 2 / 7; width: auto; flex-direction: row; font-size: 0.78rem; }
  .toolbar .undo svg { width: 20px; }
  .hint, .steering { font-size: 0.78rem; }
}

@media (max-aspect-ratio: 1), (width < 700px) {
  main { grid-template: max(68dvh, 320px) auto / 100%; height: auto; min-height: 100dvh; }
  aside { border-left: none; }
  .choices, .ranking .choices { max-height: 60dvh; }
  .descent { max-width: 30rem; }
}
