.drawing { display: block; width: 100%; height: 100% }
polygon, .needle { vector-effect: non-scaling-stroke; stroke-linejoin: round }

.fabric { fill: url(#stockinette); stroke: var(--foreground); stroke-width: 1.25 }
.rest { fill: none; stroke: var(--muted-foreground); stroke-dasharray: 3 3 }
.ripping { fill: color-mix(in srgb, var(--red) 22%, transparent); stroke: var(--red) }
.cable { stroke: var(--foreground); stroke-width: 3; stroke-linecap: round; opacity: 0.7 }
.needle { stroke: var(--red); stroke-width: 2.5; stroke-linecap: round }
circle { fill: var(--red) }

.texture { position: absolute }
.texture rect { fill: light-dark(#cfd6dc, #2c3644) }
.texture path { fill: none; stroke: light-dark(#74879e, #66788f); stroke-width: 0.5 }
