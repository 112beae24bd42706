ul { display: grid; gap: 0.75rem; margin: 0; padding: 0 }
ul li { display: flex; align-items: start; gap: 0.75rem; margin: 0; font-size: 0.9rem; --tube-width: 0.9rem }
.entry { margin: 0; font-size: 1rem }
.entry strong { text-transform: capitalize }
.hunch { font-size: 0.9rem }

.bars { display: flex; align-items: end; gap: 3px; margin: 0.75rem 0 0; padding: 0; list-style: none }
.bars li { position: relative; display: grid; flex: 1; min-width: 0; margin: 0; text-align: center }
.chance { color: var(--tint-text); font-size: 0.68rem }
.bar { border-radius: 4px 4px 0 0; background: var(--tint); transition: height 0.6s }
.bars small { border-top: 1px solid var(--border); color: var(--muted-foreground); font-size: 0.72rem }
