.offer { display: grid; gap: 0.3rem; margin-top: 0.6rem; overflow-wrap: anywhere }
.offer .row { --gap: 0.4rem }
button { background: color-mix(in oklab, var(--tint) 18%, var(--card)); color: var(--tint-text); font-weight: 600 }
button:hover { background: color-mix(in oklab, var(--tint) 30%, var(--card)) }

.tip { grid-column: 1 / -1; display: flex; align-items: center; justify-content: space-between; gap: 0.5rem; overflow-wrap: anywhere }
.tip .badge { flex: none }
