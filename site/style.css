@import "stet/look";

@palette { color: #1d7a73; gray: warm }

:root {
  --font-heading: "Iowan Old Style", Charter, Georgia, serif;
  --paper: light-dark(#f6f1e7, #1d1b18);
  --floor: light-dark(#fffdf8, #38342e);
  --floor-start: light-dark(#e2e6dc, #2d352f);
  --floor-goal: light-dark(#f6e2b8, #4a3d27);
  --wall-cut: light-dark(#4a433b, #a39a8c);
  --plaster: light-dark(#fbf6ec, #6b645a);
  --obstacle: light-dark(#b3aba0, #7d766c);
  --wood: #b9803f;
  --sofa: #23938a;
  --cushion: #45b5aa;
  --alarm: light-dark(#cf3f1d, #ff8a66);
}

.app { display: grid; grid-template: auto minmax(0, 1fr) / minmax(0, 1fr); height: 100dvh }

.top-bar { display: flex; align-items: center; gap: .25rem; padding: .6rem 1.25rem; border-bottom: 1px solid var(--border) }
.top-bar h1 { display: flex; align-items: center; gap: .5rem; margin: 0 auto 0 0; font-size: 1.35rem; white-space: nowrap }
.top-bar h1 svg { color: var(--sofa) }

.app > main {
  display: grid;
  grid-template:
    "panel large large" minmax(0, 1fr)
    "panel small strip" 13.5rem
    / 23rem minmax(12rem, 1fr) 2.3fr;
  gap: 1px;
  background: var(--border);
}

.picture { grid-area: small; position: relative; margin: 0; background: var(--paper); user-select: none }
.picture.large { grid-area: large }
.picture > svg { position: absolute; inset: 0; width: 100%; height: 100%; touch-action: none; cursor: grab }
.picture > svg.drawing { cursor: crosshair }
.picture figcaption { position: absolute; top: .6rem; inset-inline: .9rem; margin: 0; color: var(--foreground); font-weight: 600; pointer-events: none }
.picture figcaption small { margin-left: .6rem; color: var(--muted-foreground); font-weight: 400 }
.picture:not(.large) figcaption small { display: none }
.picture:not(.large) > svg { top: 1.5rem; height: calc(100% - 1.5rem) }
.picture:not(.large) .grid { stroke: none }
.picture .swap { position: absolute; top: .35rem; right: .35rem }
.picture .orbit { position: absolute; right: .6rem; bottom: .6rem }
.picture .grid { fill: none; stroke: var(--wall-cut); stroke-opacity: .16; stroke-width: 1.5 }
.sofa.faint { opacity: .45; pointer-events: none }
.ground { fill: var(--floor) }
.ground.start { fill: var(--floor-start) }
.ground.goal { fill: var(--floor-goal) }

.strip { grid-area: strip; display: grid; align-content: center; gap: 1rem; padding: 1rem 1.5rem; background: var(--background); outline: none }
.strip .row { min-height: 2.75rem }
.strip .find { height: 2.75rem; padding-inline: 1.25rem; font-size: 1rem }
.question { margin: 0; font: 1.45rem / 1.25 var(--font-heading); overflow-wrap: anywhere }

.panel { grid-area: panel; display: grid; grid-template: auto minmax(0, 1fr) / minmax(0, 1fr); background: var(--background) }
.panel [role=tablist] { margin: 0; padding: .25rem 1.25rem 0 }
.panel [role=tab] { flex: 1 }
.panel [role=tabpanel] { display: grid; grid-template-columns: minmax(0, 1fr); grid-auto-rows: max-content; align-content: start; gap: 1.25rem; margin: 0; padding: 1.25rem; overflow-y: auto }
.panel section { display: grid; grid-template-columns: minmax(0, 1fr); gap: .55rem }
.panel h3 { margin: 0; color: var(--muted-foreground); font: 600 .72rem var(--font-sans); letter-spacing: .07em; text-transform: uppercase }
.panel .segmented { display: flex; width: 100% }
.panel .segmented > button { flex: 1 1 auto; padding-inline: .4rem }
.fields { display: grid; grid-template-columns: repeat(2, minmax(0, 1fr)); align-items: end; gap: .7rem }
.fields .whole { grid-column: 1 / -1 }

/* Two fields in a row stay level, even if one has a long label above it or a refusal below. */
.fields > label:not(.whole) { display: grid; grid-row: span 2; grid-template: subgrid / minmax(0, 1fr); align-items: end; gap: .3rem }
.fields > label:not(.whole) > * { align-self: start }
.entry { display: grid; gap: .3rem }
.entry .input:has([aria-invalid=true]) { border-color: var(--alarm); outline-color: var(--alarm); background: color-mix(in srgb, var(--alarm) 8%, transparent) }
.entry .field-error { color: var(--alarm) }
.fields input:not([type=checkbox]), .fields select { min-width: 0; width: 100% }
.panel p { margin: 0 }
.panel small { color: var(--muted-foreground) }

@media (max-width: 60rem) {
  .app { height: auto }
  .top-bar { gap: 0; padding-inline: .75rem .25rem }
  .top-bar h1 { font-size: 1rem }
  .question { font-size: 1.15rem }

  /* The picture stays in sight while the controls under it are used. */
  html { scroll-padding-top: min(85vw, 45dvh) }
  .picture.large { position: sticky; top: 0; z-index: 2; box-shadow: 0 1px var(--border) }
  .picture .mark text { font-size: 1.5em }
  .app > main { grid-template: "large" min(85vw, 45dvh) "strip" auto "panel" auto "small" 14rem / minmax(0, 1fr) }
}
