@import "stet/look";
@palette { color: #3fb6e8; gray: cool }

:root { --font-size: 14px; --font-heading: Georgia, "Times New Roman", serif; --bedrock: #14202b; }
:root { --water: #6fdcff; --homes: #ff8a78; --fields: #b4e86a; --rain: #c9cfe6; --waiting: #ffc247; --faint: #9db2c2; --trial: #d3b8ff; --favor: #ff8fd8; }
html, body { margin: 0; height: 100%; overflow: hidden; background: var(--bedrock); }
h1, h2, p, ul { margin: 0; padding: 0; list-style: none; }
main { font-variant-numeric: tabular-nums; display: flex; flex-direction: column; height: 100dvh; overflow-y: auto; }

/* ## What keeps the map still
   The map has whatever height the dock leaves it. If the dock grew or shrank, the map would move
   under the pointer. So the dock's height depends only on the window, and on whether a trial is open.
   Text that changes is put in a .steady, which lays out its longest text unseen behind it. Each
   other rule that's there for this reason has a comment that begins with "Still". */
.steady { display: grid; }
.steady::before { content: attr(data-longest); white-space: pre-line; visibility: hidden; }
.steady::before, .steady > div { grid-area: 1 / 1; }

/* ## The map */

/* In a low window the page scrolls, so that the map stays about as wide as its cards. */
.stage { position: relative; flex: 1; min-height: min(22rem, 70dvh); overflow: hidden; }
.in-trial .stage::after { content: ""; position: absolute; inset: 0; border: 3px solid var(--trial); pointer-events: none; }
canvas { position: absolute; inset: 0; width: 100%; height: 100%; touch-action: none; cursor: crosshair; }
canvas.tool-storm { cursor: grab; }
canvas.tool-storm:active { cursor: grabbing; }
canvas.is-refused, canvas.is-refused:active { cursor: not-allowed; }
.no-gpu { position: absolute; inset: 45% 0 auto; text-align: center; }

/* A refusal lies over the map, so the pointer goes through it. It goes away by itself. */
.toasts { --toasts-inset: 7.5rem 1rem auto auto; pointer-events: none; }
.toast { pointer-events: auto; }
.toast[data-kind="warning"] { pointer-events: none; }
.toast[data-kind="warning"] button { display: none; }

/* It's wide enough for a finger that doesn't land twice on the same spot. */
.shield { position: fixed; z-index: 1; width: 5rem; height: 5rem; translate: -50% -50%; touch-action: none; }

/* ## What floats over the sea */

hgroup, .tide { position: absolute; top: 0.6rem; padding: 0.45rem 0.9rem; border-radius: 0.7rem; background: #0c2236cc; pointer-events: none; }
hgroup { left: 0.75rem; }
h1 { font-size: 1.45rem; font-weight: 400; font-style: italic; line-height: 1.2; }
hgroup p { color: #bcd3e2; font-size: 0.8rem; }
.in-trial hgroup { background: var(--trial); color: #1d1433; }
.in-trial hgroup :is(h1, p) { color: inherit; }
.zoom { position: absolute; top: 7.2rem; right: 0.25rem; width: 10rem; }
.tide { right: 0.75rem; display: flex; align-items: center; gap: 0.9rem; }
.tide svg { width: 7.5rem; overflow: visible; }
.tide rect { fill: #5cf08e; opacity: 0.16; }
.tide polyline { fill: none; stroke: var(--water); stroke-width: 2; }
.tide circle { fill: white; }
.tide p { display: grid; min-width: 10.5em; }
.tide span { color: #bcd3e2; }
.tide.is-low strong { color: #5cf08e; }
.key { font-size: 0.72rem; line-height: 1.3; }
.key li::before { content: ""; display: inline-block; width: 0.55rem; height: 0.55rem; margin-inline-end: 0.35rem; border: 2px solid var(--color); border-radius: 50%; }
.for-homes { --color: var(--homes); }
.for-fields { --color: var(--fields); }
.for-rain { --color: var(--rain); }

/* ## The dock under the map */

.dock { display: grid; grid-template-columns: minmax(0, 1fr); gap: 0.5rem; padding: 0.25rem 1.25rem 0.6rem; background: var(--bedrock); }
.footnotes { display: grid; color: var(--faint); font-size: 0.8rem; }
.hint { color: var(--foreground); }
.account b { color: var(--water); font-weight: 600; }

/* ## The districts' cards */

/* Each card is as wide as its district, so that it stands under it. */
.districts { container-type: inline-size; display: grid; grid-template-columns: 7.5fr 9fr 8fr 8fr 7.5fr; gap: 0.4rem; justify-self: center; width: min(100%, max(43rem, var(--land-width))); }
.districts li {
  --tone: var(--faint);
  position: relative; display: flex; flex-wrap: wrap; align-content: start; align-items: baseline; justify-content: space-between; gap: 0.1rem 0.4rem;
  min-width: 0; min-height: 7.3rem; border-radius: 0.6rem; background: #1d2e3d;

  /* The padding at its foot is the Favor switch's height. */
  padding: 0.4rem 0.5rem 1.7rem;
}
.districts h2 { font-size: 1.05rem; font-weight: 400; line-height: 1.2; }
.districts .steady, .share { width: 100%; }
.districts .steady, .doing { font-size: 0.75rem; line-height: 1.35; }
.doing { color: var(--tone); font-weight: 600; }
.meadows { color: var(--water); }
.silt { color: #d3b07a; }
.share { display: flex; height: 0.3rem; margin-block: 0.1rem; overflow: hidden; border-radius: 1rem; background: #0d1720; }
.share span { background: var(--color); }
.districts .is-pumping, .districts .is-rationed { --tone: var(--fields); }
.districts .is-saving_homes { --tone: var(--homes); }
.districts .is-waits_for_homes, .districts .is-waits_for_tide, .districts .is-cut_off { --tone: var(--waiting); }

/* Still: a status has a line to itself wherever a long one might not fit beside the name. */
@container (width < 1200px) { .doing { width: 100%; } }

/* The switch keeps to the foot of its card, so that it doesn't move as the text above it wraps. */
.favor { position: absolute; inset: auto 0 0; display: flex; align-items: center; gap: 0.4rem; height: 1.7rem; padding-inline: 0.5rem; font-size: 0.75rem; cursor: pointer; }
.favor input:checked { background-color: var(--favor); }
.districts .is-favored { box-shadow: inset 0 0 0 2px var(--favor); }
.is-favored .favor { color: var(--favor); }

/* ## The toolbar */

.toolbar { display: flex; flex-wrap: wrap; align-items: center; gap: 0.4rem 1.25rem; }
.toolbar button[aria-pressed="true"] { background: var(--water); color: #0b1c28; }
.weather, .controls { display: flex; align-items: center; gap: 0.75rem; }
.weather select { width: auto; }
.weather label { white-space: nowrap; }
.controls { gap: 0.15rem; margin-inline-start: auto; }
.try-again.is-refused { color: var(--faint); }
.trial-controls { display: flex; gap: 0.4rem; }

/* Still: "Run" and "Stop" are as wide as "Build again", so the toolbar wraps alike for all three. */
.trial-controls .primary { min-width: 6.25em; padding-inline: 0; background: var(--trial); color: #1d1433; }

/* ## A trial's scores */

.scoreboard { display: grid; grid-template-columns: 11rem repeat(3, minmax(0, 1fr)) auto; align-items: center; gap: 0.3rem 0.6rem; font-size: 0.75rem; line-height: 1.3; }
.scoreboard b { font-weight: 600; }
.progress { display: grid; gap: 0.2rem; }
.progress progress { width: 100%; }

/* Still: a score's text has no say in its size, and scrolls if it's too long. */
.score { contain: size; overflow-y: auto; display: grid; grid-template-columns: 1fr auto; align-content: start; align-self: stretch; padding: 0.25rem 0.6rem; border-radius: 0.6rem; background: #2a2747; }
.score h2 { color: var(--trial); font-size: 0.95rem; font-weight: 400; }
.score button { font-size: inherit; }
.score p { display: flex; flex-wrap: wrap; grid-column: 1 / -1; column-gap: 0.75rem; }
.favored { color: var(--favor); }
.over-budget { color: var(--waiting); }

/* Still: so its height comes from this table alone, in which just one row applies to any window. Its
   padding and heading take 1.7rem, and a line nearly 1rem. Each row has room for as many lines as a
   score that names a favor wraps to, and some have a little to spare. At 360 pixels or less, such a
   score scrolls. */
@media (1600px < width)          { .score { min-height: 3.1rem; } }  /* One line. */
@media (900px < width <= 1600px) { .score { min-height: 4.1rem; } }  /* Two lines. */
@media (800px <= width <= 900px) { .score { min-height: 4.65rem; } } /* Three lines. */
@media (640px < width < 800px)   { .score { min-height: 5.6rem; } }  /* Four lines. */
@media (375px < width <= 640px)  { .score { min-height: 5.9rem; } }  /* Four, since each part has its own. */
@media (width <= 375px)          { .score { min-height: 6.6rem; } }  /* Five, since the favor's takes two. */

/* ## The dialogs */

.score-table { width: min(32rem, 96vw); max-width: none; padding: 1rem; }
.score-table :is(th, td) { height: auto; padding: 0.2rem 0.4rem; }
.score-table tr:has(.heading) { --row-background: #2a2747; font-weight: 600; }
.help { width: min(38rem, 92vw); max-width: none; line-height: 1.5; }
.help > * + * { margin-top: 0.7rem; }
.help h2 { outline: none; }
.help p { color: var(--foreground); }
.help ul { padding-inline-start: 1.2rem; list-style: disc; }
.help .shortcuts { columns: 2; }

/* ## Other windows, from the widest to the narrowest */

/* The hint and the account can both be read whole on one line. */
@media (width >= 1280px) {
  .footnotes { grid-template-columns: 1fr auto; column-gap: 1rem; }
  .account { text-align: end; }
}

/* "By district" goes under the cost, and the panels over the sea lose their trimmings. */
@media (width <= 1000px) {
  hgroup p, .tide svg { display: none; }
  .dock { padding-inline: 0.8rem; }
  .toolbar { column-gap: 0.5rem; }
  .tools button, .trial-controls button { padding-inline: 0.4rem; }
  .scoreboard { grid-template-columns: 9.5rem repeat(3, minmax(0, 1fr)); }
  .score { grid-row: span 2; }
}

/* The cards don't fit under their districts, so they scroll. */
@media (width < 800px) {
  .stage { min-height: min(16rem, 60dvh); }
  .districts { container-type: normal; grid-template-columns: repeat(5, minmax(14.5rem, 1fr)); width: 100%; overflow-x: auto; }
}

/* On a phone, the tools have a row of their own, and so do the scores. */
@media (width <= 640px) {
  hgroup { padding: 0.25rem 0.7rem; }
  h1 { font-size: 1.1rem; }
  .tide { top: 2.8rem; right: auto; left: 0.75rem; padding: 0.25rem 0.7rem; font-size: 0.8rem; }
  .zoom { top: 2.9rem; }
  .dock { padding-inline: 0.6rem; }
  .toolbar { column-gap: 0.25rem; }
  .weather { gap: 0.4rem; font-size: 0.8rem; }
  .controls { gap: 0; }
  .scoreboard { grid-template-columns: repeat(3, minmax(0, 1fr)); column-gap: 0.3rem; }
  .progress { grid-area: 1 / 1 / 2 / 3; }
  .by-district { grid-area: 1 / 3; }
  .score { grid-row: auto; padding-inline: 0.4rem; }
  .score p { flex-direction: column; }
  .score-table :is(th, td) { padding-inline: 0.25rem; font-size: 0.75rem; }
  .tools { width: 100%; }
  .tools button { flex: 1; flex-direction: column; gap: 0; height: auto; padding: 0.25rem 0; font-size: 0.75rem; }
}
