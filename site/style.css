@import "stet/look";
@palette { color: #ffa63d; gray: cool }

html, body { margin: 0; height: 100%; overflow: hidden; background: #060818; }
canvas { position: fixed; inset: 0; width: 100%; height: 100%; touch-action: none; }
.no-gpu { position: fixed; top: 45%; left: 50%; translate: -50%; pointer-events: none; }
.drawing canvas { cursor: crosshair; outline-offset: -3px; }
main { color: #f4ead9; user-select: none; -webkit-user-select: none; outline: none; }

main > header { position: fixed; top: 1rem; left: 1.25rem; }
h1 { margin: 0 0 0.6rem; font: italic 400 1.45rem Georgia, serif; color: #ffdca8; }

/* Only the bars take the pointer, so the picture can be touched between them. */
main > footer { position: fixed; inset: auto 1rem 0.8rem; display: flex; flex-wrap: wrap; gap: 0.4rem; align-items: end; pointer-events: none; }
.drawing > footer { justify-content: center; text-align: center; }
.hint { flex: 0 0 100%; margin: 0; font-size: 0.85rem; color: #d9d2e8; text-shadow: 0 0 3px #000, 0 0 6px #000, 0 0 12px #000; }
/* The basket is in the middle, and reaches about 3vmin to each side, so the table's hint keeps left of it. */
.drawing .hint { box-sizing: border-box; padding-right: calc(50% + 6vmin); text-align: right; }
.bar { display: flex; flex-wrap: wrap; justify-content: center; align-items: center; gap: 0.3rem; padding: 0.35rem; border-radius: 0.8rem; background: #0a0d20d0; pointer-events: auto; }
.dyes { display: flex; gap: 0.35rem; padding: 0.2rem 0.5rem; }
.dyes button { width: 1.5rem; height: 1.5rem; min-height: 0; border: 1px solid #fff4; border-radius: 50%; }
.dyes [aria-pressed=true] { box-shadow: 0 0 0 2px #0a0d20, 0 0 0 4px #fff; }
.bar button { touch-action: none; }
.bar .mirror { flex-direction: column; gap: 0; padding-block: 0; line-height: 1.1; }
.mirror small { font-size: 0.7rem; }
.bar > [aria-pressed=true] { color: #ffdca8; box-shadow: inset 0 0 0 1px #ffa63d; }

aside { position: fixed; top: 1rem; right: 1rem; width: 11.5rem; padding: 0.7rem 0.8rem; border-radius: 0.8rem; background: #0a0d2080; font-size: 0.8rem; font-variant-numeric: tabular-nums; pointer-events: none; }
aside dl, aside dd, aside dt, aside p { margin: 0; font-size: inherit; }
aside dl { grid-template-columns: 1fr; gap: 0; }
aside dl > div { display: flex; justify-content: space-between; gap: 0.5rem; }
aside dt { color: #b3b0cc; font-weight: 400; }
aside progress { width: 100%; margin: 0.4rem 0; }
aside p { min-height: 3em; color: #ffdca8; }
aside .ledger { margin-top: 0.4rem; padding-top: 0.4rem; border-top: 1px solid #fff2; }

dialog { user-select: text; -webkit-user-select: text; overflow-wrap: anywhere; }
.hangar { width: 46rem; background: #0d1128; }
.hangar::backdrop { background: #0004; backdrop-filter: none; }
.hangar > header { display: flex; align-items: center; gap: 0.75rem; }
.hangar h2 { margin: 0; font: italic 400 1.45rem Georgia, serif; color: #ffdca8; }
.hangar ul { display: grid; grid-template-columns: repeat(auto-fill, minmax(min(20rem, 100%), 1fr)); gap: 0.6rem; margin: 0; padding: 0; list-style: none; outline: none; }
.hangar li { display: grid; grid-template-columns: 5rem minmax(0, 1fr); align-content: start; gap: 0 0.7rem; margin: 0; padding: 0.5rem; border-radius: 0.8rem; background: #ffffff0d; }
.hangar li > svg { width: 100%; border-radius: 0.5rem; background: #1b2450; shape-rendering: crispEdges; }
.hangar .walls { fill: #000a; }
.hangar .vents { fill: #fff8; }
.hangar h3 { margin: 0; font-size: 1rem; white-space: pre-wrap; }
.hangar li .row { --gap: 0.15rem; margin-top: 0.3rem; }
.hangar li .row button { padding-inline: 0.5rem; }
.hangar li > :nth-child(n + 3) { grid-column: 1 / -1; margin-top: 0.4rem; }
.naming { display: flex; flex-flow: row wrap; gap: 0 0.4rem; }
.naming input { flex: 1 1 6rem; width: 0; }
.naming p, .hangar li > p { flex: 0 0 100%; margin: 0.3rem 0 0; font-size: 0.85rem; color: #ffdca8; white-space: pre-wrap; }
.naming p:empty, .hangar li > p:empty { margin: 0; }
.offer { position: fixed; top: 6.2rem; left: 1.25rem; display: grid; grid-template-columns: 1fr auto; align-items: center; gap: 0.4rem; width: 17rem; padding: 0.6rem 0.8rem; border-radius: 0.8rem; background: #0a0d20d0; overflow-wrap: anywhere; }
.offer > p { margin: 0; white-space: pre-wrap; }
.offer form { grid-column: 1 / -1; }
.toasts { --toasts-inset: auto 1rem 9rem auto; }
main:has(.hangar) .toasts { --toasts-inset: auto 1rem 1rem auto; }

/* On a phone, all that lies over the picture is smaller, or nearer the edge. */
@media (width <= 640px) {
  main > header { top: 0.6rem; left: 0.7rem; }
  h1 { font-size: 1.05rem; }
  aside { top: 0.5rem; right: 0.5rem; width: 9.5rem; padding: 0.4rem 0.6rem; font-size: 0.7rem; }
  main > footer { inset-inline: 0.3rem; justify-content: center; text-align: center; }
  .bar button { padding-inline: 0.55rem; }
  .hangar { padding: 0.75rem; }
  .offer { inset: auto 0.3rem 9rem; width: auto; }
  .drawing .offer { inset: 9rem 0.3rem auto; }
}

/* The table's bar has to stay under the collar, where there's nearly a quarter of the window's
   height. A window is either upright or sideways, and never gets both of the blocks below. The
   sizes that they give are a touch screen's, whose buttons are larger. layout.tests tries windows
   on each side of most of the limits. */

/* Upright, the bar wraps to as many as three rows. This keeps the narrowest phones from a fourth. */
@media (width <= 340px) {
  .drawing .bar button:not(.plain) { padding-inline: 0.4rem; }
}

/* Sideways is any window that's wider than a phone, or that's too low for three rows, which need
   720px. Under 520px not even the shortest row fits, so that counts as upright. The bar shrinks in
   three stages, and each adds to the one before. */
@media (width > 640px), (width >= 520px) and (height <= 720px) {
  /* The whole bar is 990px long, and no longer fits between its margins. */
  @media (width <= 1040px) {
    .drawing .bar button:not(.plain) { padding-inline: 0.4rem; }
  }

  /* Nor do the 860px that are left. After this it's 800px, and wraps to two rows if it has to. */
  @media (width <= 900px) {
    .drawing > footer { inset-inline: 0.3rem; }
    .drawing .bar button:not([aria-label]) svg { display: none; }
    .dyes { gap: 0.3rem; padding-inline: 0.2rem; }
  }

  /* There's no room to wrap, since two rows need a height of 510px, and a phone's width could take
     three. So the colors go beside the paper, which leaves one row of 480px. */
  @media (width <= 900px) and (height <= 510px), (width <= 640px) {
    .drawing > footer { bottom: 0.2rem; }
    .drawing .bar { padding: 0.15rem; }
    .dyes { position: absolute; left: 0; bottom: 3.4rem; display: grid; grid-template-columns: repeat(3, auto); gap: 0.45rem; padding: 0.5rem; border-radius: 0.8rem; background: inherit; }
    .drawing .hint { padding-left: 7rem; }
    .drawing .offer { inset: auto 0.3rem 3.6rem auto; z-index: 1; width: min(17rem, 40vw); background: #0a0d20; }
  }
}
