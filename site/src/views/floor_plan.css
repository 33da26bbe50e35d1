.floor, .threshold { fill: var(--floor) }
.floor.start { fill: var(--floor-start) }
.floor.goal { fill: var(--floor-goal) }

/* The stroke hides the seams between pieces of wall. */
.wall { fill: var(--wall-cut); stroke: var(--wall-cut); stroke-width: .6px; vector-effect: non-scaling-stroke }
.tread { fill: none; stroke: var(--wall-cut); stroke-opacity: .25; vector-effect: non-scaling-stroke }
.arrow { fill: none; stroke: var(--wall-cut); stroke-opacity: .7; stroke-width: 1.5px; stroke-linecap: round; vector-effect: non-scaling-stroke }
.obstacle { fill: var(--obstacle) }

.blind { fill: var(--alarm) }
.leaf { fill: var(--wood) }
.door path { fill: var(--wood); fill-opacity: .1; stroke: var(--wood); vector-effect: non-scaling-stroke }
.door.off path { fill: none; stroke: var(--alarm); stroke-dasharray: 2 4 }
.door.off .leaf { fill: none; stroke: var(--alarm); stroke-dasharray: 2 4; vector-effect: non-scaling-stroke }

text { fill: var(--foreground) }
.room-name { font-weight: 600 }
.room-size, .room-level { opacity: .7 }
.door-width { font-size: .8em; font-weight: 600; text-anchor: middle; dominant-baseline: central }
