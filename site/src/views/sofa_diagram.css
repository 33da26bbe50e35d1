svg { width: 100%; max-width: 26rem; margin-inline: auto }
path { fill: none; stroke: currentColor; opacity: .6; vector-effect: non-scaling-stroke }
text { fill: currentColor; text-anchor: middle }
.on-fabric { color: white }
