.jar { width: var(--jar-width, 3rem); flex: none }
.tube { width: var(--tube-width, 2.75rem); flex: none }

.glass { fill: var(--card); stroke: var(--glass); stroke-width: 2; stroke-linejoin: round }
.rim { fill: var(--glass) }
.lid { fill: var(--lid, #d9a441) }
.liquid { fill: var(--tint) }
.label { fill: #fffaf0 }
.label-text { fill: #3b2450; font: 700 15px var(--font-sans); text-anchor: middle }
.bubble { fill: #fff; opacity: 0.55 }

/* The juice takes a moment to turn. */
@media (prefers-reduced-motion: no-preference) {
  .tube .liquid { animation: turn 1.2s ease-in }
}

@keyframes turn { from { fill: var(--clear) } }
