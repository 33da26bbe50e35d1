.selection, .handle { stroke: var(--sofa); stroke-width: 2.5px; vector-effect: non-scaling-stroke }
.selection { fill: var(--sofa); fill-opacity: .1; cursor: move }
.handle { fill: var(--background); cursor: crosshair }
.tools { position: absolute; bottom: .5rem; left: .6rem; box-shadow: 0 1px 6px #0003 }
