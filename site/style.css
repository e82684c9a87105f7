@import "stet/look";
@palette { color: #ffa63d; gray: cool }

html, body { margin: 0; height: 100%; overflow: hidden; background: #060818; }
canvas { position: fixed; inset: 0; width: 100%; height: 100%; touch-action: none; }
.no-gpu { position: fixed; top: 45%; left: 50%; translate: -50%; }
.drawing canvas { cursor: crosshair; }
main { color: #f4ead9; user-select: none; -webkit-user-select: none; }

main > header { position: fixed; top: 1rem; left: 1.25rem; }
h1 { margin: 0 0 0.6rem; font: italic 400 1.45rem Georgia, serif; color: #ffdca8; }

/* Only the bars take the pointer, so the picture can be touched between them. */
main > footer { position: fixed; inset: auto 1rem 0.8rem; display: flex; flex-wrap: wrap; gap: 0.4rem; align-items: end; pointer-events: none; }
.drawing > footer { justify-content: center; text-align: center; }
.hint { flex: 0 0 100%; margin: 0; font-size: 0.85rem; color: #d9d2e8; text-shadow: 0 1px 4px #000; }
.bar { display: flex; flex-wrap: wrap; justify-content: center; align-items: center; gap: 0.3rem; padding: 0.35rem; border-radius: 0.8rem; background: #0a0d20d0; pointer-events: auto; }
.dyes { display: flex; gap: 0.35rem; padding: 0.2rem 0.5rem; }
.dyes button { width: 1.5rem; height: 1.5rem; min-height: 0; border: 1px solid #fff4; border-radius: 50%; }
.dyes [aria-pressed=true] { box-shadow: 0 0 0 2px #0a0d20, 0 0 0 4px #fff; }
