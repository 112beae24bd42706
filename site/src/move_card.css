.scene { display: flex; align-items: center; gap: 1.25rem; min-height: 10rem; padding: 1.25rem; --jar-width: 3.5rem }
.scene > .stack { flex: 1; min-width: 0; --gap: 0.75rem }
.result { background: linear-gradient(100deg, color-mix(in oklab, var(--tint) 16%, transparent), transparent 80%) }
h2 { margin-bottom: 0.2rem; font: 700 1.45rem/1.2 var(--font-heading) }

.invited {
  display: flex;
  flex-wrap: wrap;
  align-items: center;
  gap: 0.5rem;
  padding: 0.6rem 0.8rem;
  border-radius: var(--radius);
  background: var(--wash);
}

.invited strong { flex: 1 1 12rem }

.tell, .tell .row { --gap: 0.4rem }
.tell .row { flex-shrink: 1; flex-wrap: wrap }
.tell button { background: color-mix(in oklab, var(--tint) 18%, var(--card)); color: var(--tint-text); font-weight: 600 }
.tell button:hover { background: color-mix(in oklab, var(--tint) 30%, var(--card)) }
.told { margin: 0; color: var(--muted-foreground) }
