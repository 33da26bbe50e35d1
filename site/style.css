@import "stet/look";

@palette { color: #1d7a73; gray: warm }

:root {
  --font-heading: "Iowan Old Style", Charter, Georgia, serif;
  --paper: light-dark(#f6f1e7, #1d1b18);
  --floor: light-dark(#fffdf8, #38342e);
  --floor-start: light-dark(#e2e6dc, #2d352f);
  --floor-goal: light-dark(#f6e2b8, #4a3d27);
  --wall-cut: light-dark(#4a433b, #a39a8c);
  --plaster: light-dark(#fbf6ec, #6b645a);
  --obstacle: light-dark(#b3aba0, #7d766c);
  --wood: #b9803f;
  --sofa: #23938a;
  --cushion: #45b5aa;
  --alarm: light-dark(#cf3f1d, #ff8a66);
}

.app { display: grid; grid-template: auto minmax(0, 1fr) / minmax(0, 1fr); height: 100dvh }

.top-bar { display: flex; align-items: center; gap: .25rem; padding: .6rem 1.25rem; border-bottom: 1px solid var(--border) }
.top-bar h1 { display: flex; align-items: center; gap: .5rem; margin: 0 auto 0 0; font-size: 1.35rem; white-space: nowrap }
.top-bar h1 svg { color: var(--sofa) }

.app > main {
  display: grid;
  grid-template: "panel pictures" minmax(0, 1fr) "panel strip" auto / 23rem minmax(0, 1fr);
}

.pictures { grid-area: pictures; display: grid; grid-template: minmax(0, 1fr) / 1fr 1fr; gap: 1px; background: var(--border) }
.picture { position: relative; margin: 0; min-width: 0; background: var(--paper); user-select: none }
.picture > svg { position: absolute; inset: 0; width: 100%; height: 100%; touch-action: none; cursor: grab }
.picture figcaption { position: absolute; top: .75rem; left: 1rem; margin: 0; color: var(--foreground); font-weight: 600; pointer-events: none }
.picture figcaption small { margin-left: .6rem; color: var(--muted-foreground); font-weight: 400 }
.picture .grid { fill: none; stroke: var(--wall-cut); stroke-opacity: .16; stroke-width: 1.5 }

@media (max-width: 70rem) {
  .pictures { grid-template: 1fr 1fr / minmax(0, 1fr) }
}

@media (max-width: 48rem) {
  .app { height: auto }
  .top-bar { gap: 0; padding-inline: .75rem .25rem }
  .top-bar h1 { font-size: 1rem }
  .app > main { grid-template: "strip" auto "pictures" auto "panel" auto / minmax(0, 1fr) }
  .pictures { grid-template-rows: 15rem 19rem }
}
