html, body { margin: 0; height: 100%; overflow: hidden; }
main { display: flex; flex-direction: column; height: 100dvh; }
.stage { position: relative; flex: 1; min-height: 0; overflow: hidden; }
canvas { position: absolute; inset: 0; width: 100%; height: 100%; touch-action: none; }
.no-gpu { position: absolute; inset: 45% 0 auto; text-align: center; }
