@import "stet/look";
@palette { color: #f08a4b; gray: cool }

:root { --font-size: 14px; --font-heading: Georgia, "Times New Roman", serif; }
html, body { height: 100%; overflow: hidden; background: #16233f; }
canvas { position: fixed; inset: 0; width: 100%; height: 100%; touch-action: none; cursor: crosshair; }

/* The words and the panels float over the picture, and the pointer passes between them. */
main { display: flex; flex-direction: column; gap: 0.4rem; height: 100dvh; padding: 1rem 0.6rem 0.6rem; }
main > header, main > footer { position: relative; pointer-events: none; user-select: none; }
main > header { margin-inline: 0.4rem; text-align: center; color: white; text-shadow: 0 1px 8px #0b1733; }
main > header h1 { margin: 0; font-size: clamp(1.4rem, 3vw, 2rem); font-style: italic; font-weight: normal; }
main > header p { margin: 0.2rem 0 0; }
.setup { display: flex; flex-wrap: wrap; justify-content: center; gap: 0.2rem 0.4rem; font-size: 0.85rem; }
.setup strong { padding: 0 0.6rem; border-radius: 1rem; font-weight: normal; text-shadow: none; background: #4b3494; }
main > footer { margin-top: auto; display: flex; flex-wrap: wrap; gap: 0.4rem; align-items: end; }

.panel { pointer-events: auto; padding: 0.45rem 0.75rem; border-radius: 0.7rem; color: #eef2fb; background: #0b1428b8; font-size: 0.8rem; }
.controls { display: flex; gap: 2px; margin-left: auto; padding: 0.25rem; }
.controls :is([aria-pressed="true"], [aria-expanded="true"]) { background: #ffffff2e; }

.timid { color: #7dbcff; }
.wary { color: #f3e6c0; }
.bold { color: #ff9a5c; }

.island-name { position: fixed; translate: -50% 0.3rem; white-space: nowrap; pointer-events: none; user-select: none; font: italic 0.85rem var(--font-heading); color: white; text-shadow: 0 0 5px #0b1733, 0 0 2px #0b1733; }

.census { display: flex; gap: 0.2rem 1rem; align-items: end; font-variant-numeric: tabular-nums; }
.census :is(div, table, thead, tr, th, td) { height: auto; border: 0; background: none; box-shadow: none; font-size: inherit; }
.census :is(th, td) { padding: 0 0.4rem; line-height: 1.5; white-space: nowrap; }
.census td:last-child { min-width: 9rem; }
.census dl { margin: 0; }
.census dl > div { display: flex; justify-content: space-between; width: 8.6rem; line-height: 1.5; }
.census :is(th, dt) { color: #aebbd6; font: inherit; }
.census dd { margin: 0; }
.trend { display: inline-block; width: 4rem; height: 1rem; margin-right: 0.5rem; vertical-align: middle; overflow: visible; }
.trend polyline { fill: none; stroke: currentColor; stroke-width: 1.3; vector-effect: non-scaling-stroke; }

.marker { position: fixed; aspect-ratio: 1; translate: -50% -50%; border: 1.5px solid #ffffffd0; border-radius: 50%; box-shadow: 0 0 6px #0b1733; pointer-events: none; }

.followed { width: 18rem; padding-top: 0.1rem; font-variant-numeric: tabular-nums; }
.followed p { margin: 0; }
.followed > :is(div, label) { display: flex; justify-content: space-between; align-items: center; font: inherit; }

/* A balance is a meter with a mark at its middle, and it lights up when it tips. */
.balance { position: relative; display: flex; --bar: #8496b8; }
.balance.tipped { --bar: #ffc46b; }
.balance::after { content: ""; position: absolute; inset: -2px auto -2px 50%; border-left: 2px solid white; }
.balance meter { width: 8rem; height: 0.5rem; }
.balance meter::-webkit-meter-bar { height: 0.5rem; background: #ffffff24; }
.balance meter::-webkit-meter-optimum-value { background: var(--bar); }
.balance meter::-moz-meter-bar { background: var(--bar); }

/* The notebook hangs in the sky, so that the islands show under it, and scrolls if it has to. */
.notebook { position: relative; align-self: center; width: min(100%, 92rem); padding-top: 0; overflow-y: auto; scroll-padding-top: 3rem; overscroll-behavior: contain; background: #111c33; font-variant-numeric: tabular-nums; }
.notebook > header { position: sticky; top: 0; z-index: 1; display: flex; justify-content: space-between; align-items: center; padding-top: 0.3rem; background: inherit; }
.notebook :is(h2, h3) { margin: 0; font: italic 1.15rem var(--font-heading); }
.notebook h3 { font-size: 1rem; }
.notebook h4 { margin: 0.4rem 0 0; font: inherit; color: #aebbd6; }
.experiment { display: flex; flex-wrap: wrap; justify-content: space-between; align-items: start; gap: 0.5rem 1.4rem; margin-top: 0.25rem; }
.experiment .row { gap: 0.4rem 1rem; }
.experiment .winds { gap: 0.5rem; }
.experiment label { display: flex; align-items: center; gap: 0.4rem; font: inherit; }
.experiment form { display: flex; flex-flow: row wrap; align-items: center; gap: 0.2rem 0.4rem; margin: 0; }
.experiment form input { width: 4.2rem; min-height: 0; padding: 0.25rem 0.5rem; }
.experiment form button { align-self: center; }
.experiment form p { margin: 0; }
.recount { display: flex; align-items: center; gap: 0.5rem; color: #aebbd6; }
.pages { display: grid; grid-template-columns: repeat(4, 1fr); gap: 0.8rem 1.4rem; }
.pages article { position: relative; min-width: 0; padding-top: 0.3rem; border-top: 1px solid #ffffff24; }
.pages dl { display: grid; grid-template-columns: repeat(5, 1fr); column-gap: 0.75rem; margin: 0; text-align: center; line-height: 1.2; }
.pages dl > div { display: flex; flex-direction: column-reverse; justify-content: start; }
.pages dt { font: inherit; font-size: 0.7rem; color: #aebbd6; }
.pages dd { margin: 0; font-size: 0.95rem; }

.averages { position: absolute; top: 0.4rem; right: 0; display: flex; gap: 0.7rem; margin: 0; }
.averages span::before { content: ""; display: inline-block; width: 1rem; margin-right: 0.3rem; vertical-align: middle; border-top: 2px solid; }
.averages .control::before { border-top-style: dashed; }
.graph { display: block; width: 100%; max-height: 10rem; margin-top: 0.2rem; }
.graph text { fill: #aebbd6; font-size: 11px; }
.graph .grid { stroke: #ffffff24; }
.graph .mark { stroke: #b99cff; }
.balloon-mark { color: #ff8a8a; fill: currentColor; }
.balloon-mark line { stroke: currentColor; stroke-width: 2; stroke-dasharray: 0 5; stroke-linecap: round; }
.graph path { fill: none; stroke: currentColor; stroke-width: 1.8; stroke-linecap: round; stroke-linejoin: round; }
.graph .control { stroke-width: 1.2; stroke-dasharray: 3 4; }
.notebook .control { color: #c9d3e8; }
/* The balloon before these words is the key to its mark. */
.felt { margin: 0; color: #ff8a8a; }
.felt::before { content: ""; display: inline-block; margin-right: 0.4rem; vertical-align: middle; border: solid; border-width: 5.5px 4.5px; border-radius: 50%; }
.legend { margin: 0.4rem 0; color: #aebbd6; }

.bands { display: grid; grid-template-columns: repeat(10, 1fr); gap: 2px; height: 5rem; margin: 0; padding: 0; list-style: none; text-align: center; }
.bands li { display: flex; flex-direction: column-reverse; margin: 0; font-size: 0.7rem; line-height: 1.2; }
.bands span { border-radius: 2px 2px 0 0; background: currentColor; box-shadow: 0 1px currentColor; }
.bands b { font-weight: normal; }
.bands small { margin-top: 2px; font-size: 0.65rem; line-height: 1; color: #aebbd6; }

@media (max-width: 1100px) { .pages { grid-template-columns: 1fr 1fr; } }
@media (max-width: 560px) { .pages { grid-template-columns: 1fr; } }

dialog { pointer-events: auto; user-select: text; background: #111c33; }
dialog p { color: inherit; }
dialog h2 { outline: none; }

/* On a small screen the panels shrink, so that they stay on the water. They may still cover an
   island's name, which mustn't show through their figures. */
@media (max-width: 640px), (max-height: 560px) {
  .panel { font-size: 0.68rem; background: #16233f; }
  .census { padding: 0.3rem 0.5rem 0.3rem 0.2rem; gap: 0.1rem; }
  .census :is(th, td) { padding: 0 0.25rem; }
  .census td:last-child { min-width: 0; }
  .census dl > div { width: 6.6rem; }
  .trend { display: none; }
  .controls { gap: 0; min-width: 0; }
  .controls button { flex-shrink: 1; min-width: 0; }
  #notebook-button { min-width: 2.2rem; }
  .experiment button { padding-inline: 0.5rem; font-size: 0.8rem; }
  .controls button:not(.icon) { padding-inline: 0.4rem; font-size: 0.8rem; }
  .notebook { font-size: 0.8rem; }
  main:has(.notebook) :is(h1, .census, .followed) { display: none; }
}

/* A phone on its side has no height to stack them in, so the buttons take two rows if need be. */
@media (min-width: 568px) and (max-height: 560px) {
  main > footer { flex-wrap: nowrap; }
  .census, .followed { flex-shrink: 0; }
  .controls { flex-wrap: wrap; justify-content: end; }
  .census { padding-right: 0.35rem; gap: 0.25rem; }
  .census :is(th, td) { padding: 0 0.15rem; }
  .census dl > div { width: 6.2rem; }
}

/* Where there's no room for both, a followed spider's card takes the place of the census. */
@media (max-width: 1240px) {
  footer:has(.followed) .census { display: none; }
}

/* Forced colors take away backgrounds and leave SVG as it is, so these need the system's colors. */
@media (forced-colors: active) {
  .panel { background: Canvas; }
  .controls :is([aria-pressed="true"], [aria-expanded="true"]) { forced-color-adjust: none; color: HighlightText; background: Highlight; outline-color: CanvasText; }
  .bands span { forced-color-adjust: none; color: CanvasText; }
  .balance meter { outline: 1px solid; }
  .graph text { fill: CanvasText; }
  .graph path { stroke: CanvasText; }
  .graph .grid { stroke: GrayText; }
  .graph .mark { stroke: LinkText; stroke-width: 2; }
  .balloon-mark, .felt { color: LinkText; }
}
