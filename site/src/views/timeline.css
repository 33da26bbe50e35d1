.timeline { display: grid; grid-template-columns: auto minmax(0, 1fr); gap: .4rem 1rem; align-items: center }
header, footer { grid-column: 1 / -1 }
header { display: grid; align-content: start; min-height: 3rem }
strong { font-size: 1.05rem }
#spare { font-variant-numeric: tabular-nums }
footer { display: flex; flex-wrap: wrap; justify-content: space-between; gap: 0 1rem }
footer button { color: var(--alarm) }
.play { width: 3rem; height: 3rem; border-radius: 50% }

/* The graph is inset by half of the slider's thumb, so that the two line up. */
svg { display: block; width: calc(100% - 16px); height: 3.75rem; margin-inline: 8px; overflow: visible }
polygon { fill: var(--sofa); fill-opacity: .3 }
line { stroke: var(--alarm); stroke-width: 2.5px; vector-effect: non-scaling-stroke }
input { display: block; width: 100%; margin: 0 }

@media (max-width: 60rem) {
  header { min-height: 4.75rem }
}
