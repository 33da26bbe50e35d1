polygon {
  --lit: color-mix(in oklab, var(--color), #2a1c10 calc(var(--shade) * 4.5%));
  fill: var(--lit);
  stroke: var(--lit);
  stroke-width: .7px;
  stroke-linejoin: round;
  vector-effect: non-scaling-stroke;
}

/* Treads would run together where their risers face away. */
.made-of-floor { --color: var(--floor); stroke: color-mix(in srgb, var(--wall-cut) 35%, var(--floor)) }
.made-of-start { --color: var(--floor-start) }
.made-of-goal { --color: var(--floor-goal) }
.made-of-plaster { --color: var(--plaster) }
.made-of-cutaway { --color: var(--plaster) }
.made-of-cutaway.shade-0, .made-of-plaster.shade-0 { --color: var(--wall-cut) }
.made-of-trim { --color: light-dark(#dcb988, #b08d5e) }
.made-of-wood { --color: var(--wood) }
.made-of-door { --color: var(--wood); fill-opacity: .4 }
.made-of-obstacle { --color: var(--obstacle) }
.made-of-fabric { --color: var(--sofa) }
.made-of-cushion { --color: var(--cushion); stroke: var(--sofa) }

.shade-0 { --shade: 0 }
.shade-1 { --shade: 1 }
.shade-2 { --shade: 2 }
.shade-3 { --shade: 3 }
.shade-4 { --shade: 4 }
.shade-5 { --shade: 5 }
.shade-6 { --shade: 6 }
.shade-7 { --shade: 7 }
