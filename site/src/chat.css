.lines { display: grid; gap: 0.4rem; align-content: start; max-height: 16rem; overflow-y: auto }
.line { justify-self: start; max-width: 88%; padding: 0.3rem 0.7rem; border-radius: var(--radius); background: var(--muted); line-height: 1.3; overflow-wrap: anywhere }
.mine { justify-self: end; background: var(--wash) }

.box { display: grid; grid-template-columns: minmax(0, 1fr) auto; gap: 0.3rem 0.5rem; align-items: start }
input { width: 100% }
.readers { grid-column: 1 / -1; display: flex; align-items: center; gap: 0.3rem; color: var(--muted-foreground); overflow-wrap: anywhere }
.private .readers { color: var(--primary-text); font-weight: 600 }
.private input { border-color: var(--primary); background: var(--wash) }
