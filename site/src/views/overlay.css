.trail { fill: none; stroke: var(--sofa); stroke-linecap: round }
circle { fill: var(--alarm); fill-opacity: .25; stroke: var(--alarm) }
text { fill: var(--alarm); stroke: var(--floor); stroke-width: .35em; stroke-linejoin: round; paint-order: stroke; font-weight: 700; text-anchor: middle }
