.code-card { display: flex; flex-wrap: wrap; align-items: center; justify-content: space-between; gap: 1rem }
.code { color: var(--primary-text); font: 700 2.5rem/1.1 ui-monospace, monospace; letter-spacing: 0.18em }

.shelf { display: grid; grid-template-columns: repeat(auto-fill, minmax(9rem, 1fr)); gap: 0.75rem; padding: 0 }

.shelf li {
  position: relative;
  display: grid;
  justify-items: center;
  align-content: start;
  gap: 0.3rem;
  margin: 0;
  padding: 1rem 0.5rem;
  text-align: center;
  overflow-wrap: anywhere;
  --jar-width: 3.5rem;
  --gap: 0.25rem;
}

.vacant { border: 2px dashed var(--border); border-radius: var(--radius) }
.vacant :global(svg) { opacity: 0.3 }
.remove { position: absolute; top: 0.25rem; inset-inline-end: 0.25rem }
