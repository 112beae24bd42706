.testimony { display: grid; grid-template-columns: repeat(auto-fit, minmax(min(17rem, 100%), 1fr)); gap: 1.25rem; align-items: start }
h3 { color: var(--muted-foreground); font: 600 0.75rem var(--font-sans); letter-spacing: 0.06em; text-transform: uppercase }
ul { margin: 0; padding: 0 }

.test-row {
  display: grid;
  grid-template-columns: 1fr auto 1fr;
  align-items: center;
  gap: 0.5rem;
  margin: 0;
  padding-block: 0.4rem;
  border-bottom: 1px solid var(--border);
}

.word { display: grid; line-height: 1.25; overflow-wrap: anywhere }
.between + .word { text-align: end }
