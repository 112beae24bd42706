figure { max-width: 26rem; margin: 0 auto; width: 100% }
svg { display: block; width: 100% }
figcaption { font-size: 0.8rem; text-align: center }
text { text-anchor: middle }

.tabletop { fill: var(--wash); opacity: 0.5 }
.name { fill: var(--foreground); font-size: 13px; font-weight: 600; paint-order: stroke; stroke: var(--card); stroke-width: 3; text-rendering: geometricPrecision }
.half { fill: none; stroke: var(--tint); stroke-width: 4 }
.half.tint-clear { stroke: var(--glass); stroke-width: 1.5; stroke-dasharray: 4 4 }
.round circle { fill: var(--card); stroke: var(--glass) }
.round text { fill: var(--foreground); font-size: 11px }
