stop, .water, .cloud, .sun { transition: stop-color 2.5s, fill 2.5s, opacity 2.5s }

.zenith { stop-color: var(--zenith) }
.midair { stop-color: var(--midair) }
.haze { stop-color: var(--haze) }
.sun { opacity: var(--sunlight) }
.cloud { fill: var(--cloud) }
.glitter { fill: none; stroke: #fff2cfb0; stroke-width: 2.5; stroke-linecap: round }

.water.far { fill: color-mix(in oklab, var(--water), var(--sheen) 42%) }
.water.row-1 { fill: color-mix(in oklab, var(--water), var(--sheen) 26%) }
.water.row-2 { fill: color-mix(in oklab, var(--water), var(--sheen) 12%) }
.water.row-3 { fill: var(--water) }

.rain { stroke: #e8f1f5; stroke-width: 1.3; opacity: var(--rain, 0); transition: opacity 2.5s; pointer-events: none }
