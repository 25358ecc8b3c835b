@import "stet/look";
@palette { color: #3fb6e8; gray: cool }

:root { --font-size: 14px; --font-heading: Georgia, "Times New Roman", serif; --bedrock: #14202b; }
html, body { margin: 0; height: 100%; overflow: hidden; background: var(--bedrock); }
main { display: flex; flex-direction: column; height: 100dvh; }

/* The map */
.stage { position: relative; flex: 1; min-height: 0; overflow: hidden; }
canvas { position: absolute; inset: 0; width: 100%; height: 100%; touch-action: none; cursor: crosshair; }
canvas.tool-storm { cursor: grab; }
canvas.tool-storm:active { cursor: grabbing; }
.no-gpu { position: absolute; inset: 45% 0 auto; text-align: center; }
.toasts { --toasts-inset: 5.5rem 1rem auto auto; }

/* The dock under it */
.dock { display: grid; gap: 0.5rem; padding: 0.25rem 1.25rem 0.6rem; background: var(--bedrock); }
.toolbar { display: flex; flex-wrap: wrap; align-items: center; gap: 0.4rem 1.25rem; }
.weather, .controls { display: flex; align-items: center; gap: 0.75rem; }
.weather select { width: auto; }
.weather label { white-space: nowrap; }
.controls { gap: 0.15rem; margin-inline-start: auto; }
.toolbar button[aria-pressed="true"] { background: #6fdcff; color: #0b1c28; }
