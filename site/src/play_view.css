.move { padding: 0; overflow: hidden }

.progress { display: flex; gap: 0.3rem; margin: 0; padding: 0; list-style: none }

.progress li {
  min-width: 2rem;
  margin: 0;
  padding: 0.3rem 0.65rem;
  border: 1px solid var(--border);
  border-radius: 1rem;
  color: var(--muted-foreground);
  font-weight: 600;
  text-align: center;
}

.progress .done { border-color: transparent; background: var(--wash); color: var(--primary-text) }
.progress [aria-current] { border-color: transparent; background: var(--primary); color: var(--primary-foreground) }
