.lines { display: grid; gap: 0.4rem; align-content: start; max-height: 16rem; overflow-y: auto }
.line { justify-self: start; max-width: 88%; padding: 0.3rem 0.7rem; border-radius: var(--radius); background: var(--muted); line-height: 1.3; overflow-wrap: anywhere }
.mine { justify-self: end; background: var(--wash) }
form { flex-wrap: nowrap; margin-top: auto }
form > div { flex: 1; min-width: 0 }
