@import "stet/look";
@palette { color: #f08a4b; gray: cool }

:root { --font-size: 14px; --font-heading: Georgia, "Times New Roman", serif; }
html, body { height: 100%; overflow: hidden; background: #16233f; }
canvas { position: fixed; inset: 0; width: 100%; height: 100%; touch-action: none; cursor: crosshair; }

/* The words and the panels float over the picture, and the pointer passes between them. */
main > header, main > footer { position: fixed; pointer-events: none; user-select: none; }
main > header { inset: 1rem 1rem auto; text-align: center; color: white; text-shadow: 0 1px 8px #0b1733; }
main > header h1 { margin: 0; font-size: clamp(1.4rem, 3vw, 2rem); font-style: italic; font-weight: normal; }
main > header p { margin: 0.2rem 0 0; }
main > footer { inset: auto 0.6rem 0.6rem; display: flex; flex-wrap: wrap; gap: 0.4rem; align-items: end; }

.panel { pointer-events: auto; padding: 0.45rem 0.75rem; border-radius: 0.7rem; color: #eef2fb; background: #0b1428b8; font-size: 0.8rem; }
.controls { display: flex; gap: 2px; margin-left: auto; padding: 0.25rem; }
.controls [aria-pressed="true"] { background: #ffffff2e; }

.timid { color: #7dbcff; }
.wary { color: #f3e6c0; }
.bold { color: #ff9a5c; }

.island-name { position: fixed; translate: -50% 0.3rem; white-space: nowrap; pointer-events: none; user-select: none; font: italic 0.85rem var(--font-heading); color: white; text-shadow: 0 0 5px #0b1733, 0 0 2px #0b1733; }

.census { display: flex; gap: 0.2rem 1rem; align-items: end; font-variant-numeric: tabular-nums; }
.census :is(div, table, thead, tr, th, td) { height: auto; border: 0; background: none; box-shadow: none; font-size: inherit; }
.census :is(th, td) { padding: 0 0.4rem; line-height: 1.5; white-space: nowrap; }
.census td:last-child { min-width: 9rem; }
.census dl { margin: 0; }
.census dl > div { display: flex; justify-content: space-between; width: 8.6rem; line-height: 1.5; }
.census :is(th, dt) { color: #aebbd6; font: inherit; }
.census dd { margin: 0; }
.trend { display: inline-block; width: 4rem; height: 1rem; margin-right: 0.5rem; vertical-align: middle; overflow: visible; }
.trend polyline { fill: none; stroke: currentColor; stroke-width: 1.3; vector-effect: non-scaling-stroke; }

.marker { position: fixed; aspect-ratio: 1; translate: -50% -50%; border: 1.5px solid #ffffffd0; border-radius: 50%; box-shadow: 0 0 6px #0b1733; pointer-events: none; }

.followed { width: 18rem; padding-top: 0.1rem; font-variant-numeric: tabular-nums; }
.followed p { margin: 0; }
.followed > :is(div, label) { display: flex; justify-content: space-between; align-items: center; font: inherit; }

/* A balance is a meter with a mark at its middle, and it lights up when it tips. */
.balance { position: relative; display: flex; --bar: #8496b8; }
.balance.tipped { --bar: #ffc46b; }
.balance::after { content: ""; position: absolute; inset: -2px auto -2px 50%; border-left: 2px solid white; }
.balance meter { width: 8rem; height: 0.5rem; }
.balance meter::-webkit-meter-bar { height: 0.5rem; background: #ffffff24; }
.balance meter::-webkit-meter-optimum-value { background: var(--bar); }
.balance meter::-moz-meter-bar { background: var(--bar); }

dialog { pointer-events: auto; user-select: text; background: #111c33; }
dialog p { color: inherit; }

/* On a small screen the panels shrink, so that they stay on the water. They may still cover an
   island's name, which mustn't show through their figures. */
@media (max-width: 640px), (max-height: 560px) {
  .panel { font-size: 0.68rem; background: #16233f; }
  .census { padding: 0.3rem 0.5rem 0.3rem 0.2rem; gap: 0.1rem; }
  .census :is(th, td) { padding: 0 0.25rem; }
  .census td:last-child { min-width: 0; }
  .census dl > div { width: 6.6rem; }
  .trend { display: none; }
  .controls { gap: 0; }
  .controls button:not(.icon) { padding-inline: 0.4rem; font-size: 0.8rem; }
}

/* Where there's no room for both, a followed spider's card takes the place of the census. */
@media (max-width: 1240px) {
  footer:has(.followed) .census { display: none; }
}
