@import "stet/look";

@palette { color: #1d7a73; gray: warm }

:root {
  --font-heading: "Iowan Old Style", Charter, Georgia, serif;
  --paper: light-dark(#f6f1e7, #1d1b18);
  --floor: light-dark(#fffdf8, #38342e);
  --floor-start: light-dark(#e2e6dc, #2d352f);
  --floor-goal: light-dark(#f6e2b8, #4a3d27);
  --wall-cut: light-dark(#4a433b, #a39a8c);
  --plaster: light-dark(#fbf6ec, #6b645a);
  --obstacle: light-dark(#b3aba0, #7d766c);
  --wood: #b9803f;
  --sofa: #23938a;
  --cushion: #45b5aa;
  --alarm: light-dark(#cf3f1d, #ff8a66);
}

.app { display: grid; grid-template: auto minmax(0, 1fr) / minmax(0, 1fr); height: 100dvh }

.top-bar { display: flex; align-items: center; gap: .25rem; padding: .6rem 1.25rem; border-bottom: 1px solid var(--border) }
.top-bar h1 { display: flex; align-items: center; gap: .5rem; margin: 0 auto 0 0; font-size: 1.35rem; white-space: nowrap }
.top-bar h1 svg { color: var(--sofa) }

.app > main {
  display: grid;
  grid-template:
    "panel large large" minmax(0, 1fr)
    "panel small strip" 13.5rem
    / 23rem minmax(12rem, 1fr) 2.3fr;
  gap: 1px;
  background: var(--border);
}

.picture { grid-area: small; position: relative; margin: 0; background: var(--paper); user-select: none }
.picture.large { grid-area: large }
.picture > svg { position: absolute; inset: 0; width: 100%; height: 100%; touch-action: none; cursor: grab }
.picture figcaption { position: absolute; top: .6rem; left: .9rem; margin: 0; color: var(--foreground); font-weight: 600; pointer-events: none }
.picture figcaption small { margin-left: .6rem; color: var(--muted-foreground); font-weight: 400 }
.picture:not(.large) figcaption small { display: none }
.picture .swap { position: absolute; top: .2rem; right: .2rem }
.picture .orbit { position: absolute; right: .6rem; bottom: .6rem }
.picture .grid { fill: none; stroke: var(--wall-cut); stroke-opacity: .16; stroke-width: 1.5 }
.ground { fill: var(--floor) }
.ground.start { fill: var(--floor-start) }
.ground.goal { fill: var(--floor-goal) }

@media (max-width: 60rem) {
  .app { height: auto }
  .top-bar { gap: 0; padding-inline: .75rem .25rem }
  .top-bar h1 { font-size: 1rem }
  .app > main { grid-template: "large" min(85vw, 45dvh) "strip" auto "panel" auto "small" 14rem / minmax(0, 1fr) }
}
