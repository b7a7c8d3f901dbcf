html, body { margin: 0; height: 100%; font: 16px/1.5 system-ui, sans-serif; color: white; background: black; }
main { position: relative; isolation: isolate; height: 100%; display: grid; grid-template: 1fr auto / 1fr 1fr; }
canvas { position: absolute; inset: 0; z-index: -1; width: 100%; height: 100%; }
